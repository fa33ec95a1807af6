// Decides what becomes of a damaged backup.

// A file isn't packed, because its backup of this name is damaged.
pub data Refusal { name: Text }

Refusal is Shown {
  fn text(self) -> Text { "its backup {@name} is damaged, and was left alone" }
}
