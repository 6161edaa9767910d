// Stations, trucks and trips are numbered from 0. Only the scenario knows their names.

pub type StationId = distinct Int
pub type TruckId = distinct Int
pub type TripId = distinct Int
