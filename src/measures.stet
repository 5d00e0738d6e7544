// The kinds of limit that can be written.
//
// M stands for a material: its name in a line of the file, and its number in a layout.

pub type LimitKind<M: Key> =
  | bin_share(BinShare<M>, Direction)
  | machine_load(Load<M>)  // A load takes only `at most`.

// Purity and recovery are of the materials that the bin wants.
pub type BinShare<M: Key> = purity | recovery | content_of(Listed<M>) | recovery_of(Listed<M>)

pub type Load<M: Key> = whole | of(Listed<M>)

// The materials after `of`, in the order that they were written.
pub type Listed<M: Key> = Set<M> where it.size > 0

pub table Direction | words: Str {
  at_least          | "at least"
  at_most           | "at most"
}

pub fn LimitKind.direction(self) -> Direction {
  match self {
    :bin_share(_, direction) => direction
    :machine_load(_) => :at_most
  }
}

pub fn BinShare.word(self) -> Str {
  match self {
    :purity => "purity"
    :content_of(_) => "content"
    :recovery | :recovery_of(_) => "recovery"
  }
}
