// How many of a figure there are, and how they're arranged.
import ./problems { Problem }
import ./vocabulary { Count, Formation }

// Rows go from the top down.
pub type Arrangement = formation(Formation) | rows(List<Count>)

// `arrangement` is none for a single figure, and for several whose arrangement isn't known.
pub type Group { pub readonly count: Count, pub readonly arrangement: Arrangement? }
  claim if @count == 1 { @arrangement is none }
  claim if @arrangement is some(:rows(rows)) { rows.sum() == @count }
  claim if @arrangement is some(:formation(formation)) { @count >= formation.fewest }

  // Each arrangement is kept in one form, which is what lets groups be compared with `==`.
  claim if @arrangement is some(kept) { canonical(@count, kept) == kept }

// The rows that an arrangement draws, or none if it isn't taken to be made of rows.
pub spec fn rows_drawn(count: Count, arrangement: Arrangement) -> [Int]? {
  match (arrangement, count) {
    (:rows(rows), _) => rows
    (:formation(:in_fess), _) => [count]
    (:formation(:in_pale), _) => range_list(0, count).map(_ => 1)
    (:formation(:in_cross), 4) => [1, 2, 1]
    (:formation(:in_cross), 5) => [1, 3, 1]
    (:formation(:in_saltire), 4) => [2, 2]
    (:formation(:in_saltire), 5) => [2, 1, 2]
    else => none
  }
}

pub spec fn is_same_arrangement(count: Count, a: Arrangement, b: Arrangement) -> Bool {
  a == b or (rows_drawn(count, a) is some(x) and rows_drawn(count, b) is some(y) and x == y)
}

pub proof fn groups_match_when_arrangements_do(count: Count, a: Arrangement, b: Arrangement) {
  require count > 1
  claim if Group.arranged(count, a) returns first and Group.arranged(count, b) returns second {
    (first == second) == is_same_arrangement(count, a, b)
  }
}

pub fn Group.unarranged(count: Count) -> Group { Group { count, arrangement: none } }

pub fn Group.arranged(count: Count, arrangement: Arrangement) -> Group {
  proved require count > 1
  claim if arrangement is :rows(rows) { succeeds == (rows.sum() == count) }
  claim if arrangement is :formation(formation) { succeeds == (count >= formation.fewest) }
  claim if succeeds {
    result.count == count
      and result.arrangement is some(kept)
      and is_same_arrangement(count, kept, arrangement)
  }

  match arrangement {
    :formation(formation) => if count < formation.fewest { fail Problem.too_few(formation) }
    :rows(rows) => {
      total = rows.sum(row => i128(row))
      if total != count { fail Problem.wrong_total(total, count) }
    }
  }

  Group { count, arrangement: canonical(count, arrangement) }
}

// Some arrangements can be given either by name or in rows. This picks one form for each.
fn canonical(count: Count, arrangement: Arrangement) -> Arrangement {
  match arrangement {
    :rows([_]) => :formation(:in_fess)
    :rows(rows) if rows.all(row => row == 1) => :formation(:in_pale)
    :rows([1, 2, 1]) | :rows([1, 3, 1]) => :formation(:in_cross)
    :rows([2, 1, 2]) => :formation(:in_saltire)
    :formation(:in_saltire) if count == 4 => :rows([2, 2])
    else => arrangement
  }
}
