// Prints a run's report, and reads it back.
import ./report
import ./simulation { Simulation }

// What main prints with `--handovers`.
pub fn printed(run: Simulation) -> Text { "{report.summary(run)}\n{report.each_handover(run)}" }

fn section_of(text: Str, title: Str) -> Text {
  found = text.split_text("\n\n").first_where(part => part.starts_with("{title}\n"))
  found else panic("there's no section named {title}")
}

// Returns each line of the section with this title, with one space between its words.
pub fn lines_of(text: Str, title: Str) -> List<Text> {
  section_of(text, title).lines()[1..].map(line => line.words().list().join(" "))
}

pub fn without_section(text: Str, title: Str) -> Text {
  text.replace("{section_of(text, title)}\n\n", "")
}
