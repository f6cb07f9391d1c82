// A page of text that can be shown on the screen or saved in a file.

// The emphasis is only for the screen, so a row's words have to be enough.
pub type Emphasis = plain | heading | warning | faint

pub data Row { text: Text, emphasis: Emphasis }

pub data Paper { rows: List<Row> = [] }

pub fn Paper.add(edit self, text: Str, emphasis: Emphasis = :plain) {
  @rows.push(Row { text, emphasis })
}

pub fn Paper.text(self) -> Text { @rows.map(row => "{row.text}\n").join("") }
