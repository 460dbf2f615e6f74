// Scratch space that cores hand on from one job to the next. New memory is slow to get from the
// system, and a job's scratch is several megabytes.

pub port type Spares<T: Owned> { items: List<T> = [] }

pub fn Spares.new<T: Owned>() -> Spares<T> { Spares {} }

pub fn Spares.borrow<T: Owned>(edit self) -> T? { @items.pop() }

pub fn Spares.give_back<T: Owned>(edit self, take item: T) { @items.push(item) }
