// Remembers which channels the observatory had named when each of the latest rows was pushed. A row
// is traced a little later than that, and its burst may be reported minutes later.

// Rows on end that had the same channels named. Both ends are included.
data Term { first_row: Size, last_row: Size, is_named: List<Bool> }

spec fn Term.names(self, channel: Int) -> Bool {
  0 <= channel < @is_named.size and @is_named[channel]
}

pub type Names {
  // The channels that will be named in the next row.
  pub readonly latest: List<Bool>,
  pub readonly next_row: Size = 0,
  // Oldest first.
  terms: List<Term> = [],
  // The oldest row that's still remembered.
  pub readonly first_row: Size = 0,
  // For every row that was ever pushed, the channels that were named.
  pub readonly stream: ProofOnly<List<List<Bool>>> = proof_only([]),
}
  claim @stream.size == @next_row
  claim if @terms.last() is some(term) { term.last_row + 1 == @next_row }
  claim every term in @terms {
    term.first_row <= term.last_row < @next_row
      and every row in term.first_row..term.last_row + 1 { @stream[row] == term.is_named }
  }

  claim every row in @first_row..@next_row {
    any term in @terms { term.first_row <= row <= term.last_row }
  }

pub spec fn Names.was_named(self, row: Int, channel: Int) -> Bool {
  0 <= row < @stream.size and 0 <= channel < @stream[row].size and @stream[row][channel]
}

pub fn Names.new(take is_named: List<Bool>) -> Names { Names { latest: is_named } }

pub fn Names.replace(edit self, take is_named: List<Bool>) { @latest = is_named }

// Notes that a row has been pushed.
pub fn Names.push(edit self) {
  claim @stream == old @stream + [@latest]

  if edit @terms.last() is some(term) and term.is_named == @latest {
    term.last_row = @next_row
  } else {
    @terms.push(Term { first_row: @next_row, last_row: @next_row, is_named: @latest })
  }

  @stream = proof_only(@stream + [@latest])
  @next_row += 1
}

pub fn Names.in_row(self, row: Size) -> [Bool] {
  require @first_row <= row < @next_row
  claim result == @stream[row]

  term = @terms.last_where(each => each.first_row <= row <= each.last_row)
    else panic("each row is in a term")
  term.is_named
}

// Says which channels were named in any of some rows. Both ends are included.
pub fn Names.in_any_of(self, first_row: Size, last_row: Size) -> List<Bool> {
  require @first_row <= first_row <= last_row
  claim result.size == @latest.size
  claim every channel in 0..result.size {
    result[channel] == any row in first_row..last_row + 1 { @was_named(row, channel) }
  }

  var is_named = List.filled(@latest.size, false)
  for at, term in @terms {
    invariant every channel in 0..is_named.size {
      is_named[channel] == any each in @terms[..at] {
        each.first_row <= last_row and first_row <= each.last_row and each.names(channel)
      }
    }

    if term.last_row < first_row or last_row < term.first_row { continue }
    is_named = either(is_named, term.is_named)
  }

  // A term that overlaps the rows has this one among them.
  prove every term in @terms {
    if term.first_row <= last_row and first_row <= term.last_row {
      @stream[max(term.first_row, first_row)] == term.is_named
    }
  }

  is_named
}

// Says whether the rows that it remembers had more than one list.
pub fn Names.have_changed(self) -> Bool { @terms.size > 1 }

// Says whether a row has a named channel that none of the rows from `since` had before it.
pub fn Names.adds_in(self, row: Size, since: Size) -> Bool {
  require @first_row <= since <= row < @next_row

  if not @have_changed() or row == 0 { return false }
  since == row or @in_any_of(since, row) != @in_any_of(since, row - 1)
}

pub fn Names.forget_before(edit self, row: Size) {
  claim @first_row == max(old @first_row, row)

  @terms.remove_range(0, @terms.find_where(term => term.last_row >= row) else @terms.size)
  @first_row = max(@first_row, row)
}

// Returns the channels that are set in one list or the other.
pub fn either(one: [Bool], other: [Bool]) -> List<Bool> {
  require one.size == other.size

  List.filled_by(one.size, channel => one[channel] or other[channel])
}
