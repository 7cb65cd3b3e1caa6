// A list that names nights, such as Fri,Sun-Tue or 24 Dec,1 Oct-31 Mar. Each kind of item has a
// module of its own, and this has what they share.
//
// Here and in those modules, `matches` is the code, and `matches_spec` says in another way what it
// has to answer. They're kept apart so that no slip can change both.
import time

pub trait Item: FromText + Copy {
  spec matches_spec(self, night: time.Date) -> Bool
  matches(self, night: time.Date) -> Bool uses nothing
    claim result == @matches_spec(night)
}

pub data NightList<T: Item> { items: List<T> } where items.size > 0

pub NightList<T: Item> is Shown {
  fn text(self) -> Text { @items.map(item => "{item}").join(",") }
}

pub NightList<T: Item> is FromText {
  misfit = T.misfit

  fn read(text: Str) -> NightList<T>? {
    var items = List<T>()
    for item in text.split(',') { items.push(try T.read(item)) }
    NightList { items }
  }
}

pub spec fn NightList.matches_spec(self, night: time.Date) -> Bool {
  any item in @items { item.matches_spec(night) }
}

pub fn NightList.matches(self, night: time.Date) -> Bool {
  claim result == @matches_spec(night)

  @items.any(item => item.matches(night))
}

// A range includes both ends, and wraps round the week or year if its end comes first.
pub fn is_in_range<T: Ordered>(day: T, first: T, last: T) -> Bool {
  if first <= last { first <= day <= last } else { first <= day or day <= last }
}
