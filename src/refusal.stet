// The reasons that the book turns down a request, in the user's words.

pub type Refusal = differs | unknown_scaffold(Text)

pub fn Refusal.message(self) -> Text {
  match self {
    :differs => "this differs from what's already recorded; use --replace if it's right"
    :unknown_scaffold(name) => "no scaffold is called {name}"
  }
}
