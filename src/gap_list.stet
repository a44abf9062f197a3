// A list that's quick to splice at a cursor, as a text editor's buffer is.

// The items from `gap_start` up to `gap_end` are unused.
pub type GapList<T: Plain> { items: List<T>, gap_start: Size, gap_end: Size }

pub fn GapList.of<T: Plain>(take items: List<T>) -> GapList<T> {
  GapList { items, gap_start: 0, gap_end: 0 }
}

pub fn GapList.behind<T: Plain>(self) -> [T] { @items[..@gap_start] }

pub fn GapList.ahead<T: Plain>(self) -> [T] { @items[@gap_end..] }

// Moves the cursor so that `count` items are behind it.
pub fn GapList.seek<T: Plain>(edit self, count: Size) {
  gap_end = count + @gap_end - @gap_start
  if count < @gap_start {
    @items.copy_items(count, gap_end, @gap_start - count)
  } else {
    @items.copy_items(@gap_end, @gap_start, count - @gap_start)
  }

  (@gap_start, @gap_end) = (count, gap_end)
}

// Moves the cursor past just the items that pass a test, which have to come first.
pub fn GapList.seek_past<T: Plain>(edit self, is_behind: fn(T) -> Bool) {
  if @behind().last() is some(last) and not is_behind(last) {
    @seek(@behind().partition_point(is_behind))
  } else {
    @seek(@gap_start + @count_ahead(is_behind))
  }
}

// How many items in a row pass a test, from the cursor on. They're expected to be few.
pub inline fn GapList.count_ahead<T: Plain>(self, passes: fn(T) -> Bool) -> Size {
  @ahead().find_where(item => not passes(item)) else @ahead().size
}

// Replaces the first `count` items ahead of the cursor.
pub fn GapList.splice<T: Plain>(edit self, count: Size, replacements: [T]) {
  @gap_end += count
  if @gap_end - @gap_start < replacements.size {
    ahead = @items.size - @gap_end
    extra = replacements.size + @items.size / 8
    @items.grow_by(extra, replacements[0])
    @items.copy_items(@gap_end, @gap_end + extra, ahead)
    @gap_end += extra
  }

  @gap_end -= replacements.size
  @items[@gap_end..@gap_end + replacements.size].copy_from(replacements)
}

test "a gap list has the items that a plain list would" (steps: List<(u8, u8, List<u8>)>) {
  var list = GapList.of(List<u8>()), plain = List<u8>()
  for (position, size, replacements) in steps {
    at = position % (plain.size + 1)
    count = size % (plain.size - at + 1)
    list.seek(at)
    list.splice(count, replacements)
    plain = concat([plain[..at], replacements, plain[at + count..]])
    expect list.behind() == plain[..at] and list.ahead() == plain[at..]
  }
}
