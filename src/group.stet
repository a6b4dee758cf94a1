// How many of a figure there are, and how they're arranged.
import ./problems { Problem }
import ./vocabulary { Count, Formation }

// Rows go from the top down.
pub type Arrangement = formation(Formation) | rows(List<Count>)

// `arrangement` is none for a single figure, and for several whose arrangement isn't known.
pub type Group { pub readonly count: Count, pub readonly arrangement: Arrangement? }
  claim if @arrangement is some(:rows(rows)) { rows.sum() == @count }

pub fn Group.unarranged(count: Count) -> Group { Group { count, arrangement: none } }

pub fn Group.arranged(count: Count, arrangement: Arrangement) -> Group {
  claim if arrangement is :rows(rows) { succeeds == (rows.sum() == count) }
  claim if succeeds { result.count == count and result.arrangement is not none }

  match arrangement {
    :formation(formation) => if count < formation.fewest { fail Problem.too_few(formation) }
    :rows(rows) => {
      total = rows.sum(row => i128(row))
      if total != count { fail Problem.wrong_total(total, count) }
    }
  }

  Group { count, arrangement: canonical(count, arrangement) }
}

// Some patterns can be given either by name or in rows. This picks one form for each.
fn canonical(count: Count, arrangement: Arrangement) -> Arrangement {
  match arrangement {
    :rows([_]) => :formation(:in_fess)
    :rows(rows) if rows.all(row => row == 1) => :formation(:in_pale)
    :rows([1, 2, 1]) | :rows([1, 3, 1]) => :formation(:in_cross)
    :rows([2, 1, 2]) => :formation(:in_saltire)
    :formation(:in_saltire) if count == 4 => :rows([2, 2])
    else => arrangement
  }
}
