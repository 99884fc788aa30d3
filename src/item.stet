// What money is spent on: a scaffold, or a defect's repair. The book knows each by its name, and a
// plan by its position in the backlog.
pub type Item<Id> = scaffold(Id) | repair(Id)

// What a row with these two cells is for. A scaffold is one item, whichever job it's put against.
pub fn Item.of<Id>(take defect: Id, take scaffold: Id?) -> Item<Id> {
  match take scaffold {
    some(it) => :scaffold(it)
    none => :repair(defect)
  }
}

pub fn Item.id<Id>(self) -> read Id {
  match self {
    :scaffold(id) | :repair(id) => id
  }
}
