import random

fn waiting_in(sections: [Int]) -> List<Student> {
  sections.map(section => Student { section, is_promised: false })
}

fn rows_from(pairs: [(Int, Int)]) -> List<Row> { pairs.map(((student, to)) => Row { student, to }) }

expect best_rows([], [], []).is_empty()

test "a circle of three is better than an earlier trade" {
  rows = rows_from([(0, 1), (1, 0), (1, 2), (2, 0)])
  expect best_rows([0, 0, 0], waiting_in([0, 1, 2]), rows) == [0, 2, 3]
}

test "a promised student moves, though two others could have" {
  var students = waiting_in([0, 1, 2])
  rows = rows_from([(0, 3), (1, 3), (2, 1)])
  expect best_rows([0, 0, 0, 1], students, rows) == [1, 2]
  students[0].is_promised = true
  expect best_rows([0, 0, 0, 1], students, rows) == [0]
}

test "a section may have any number of places" {
  expect best_rows([0, 1 << 40], waiting_in([0, 0]), rows_from([(0, 1), (1, 1)])) == [0, 1]
}

// Tries every set of the rows. Those that have an earlier row come first, and so win a tie.
fn best_of_every_set(vacancies: [Size], students: [Student], rows: [Row]) -> List<Int> {
  var sets: List<List<Int>> = [[]]
  for at, row in reverse rows {
    without_student = sets.filter(set => set.all(it => rows[it].student != row.student))
    sets = without_student.map(set => [at] + set) + sets
  }

  fitting = sets.filter(set => {
    var free = vacancies.map(it => Int(it))
    for at in set {
      free[students[rows[at].student].section] += 1
      free[rows[at].to] -= 1
    }

    free.all(it => it >= 0)
  })

  fitting.min_by(set => (-set.count(at => students[rows[at].student].is_promised), -set.size))
    else panic("the empty set fits")
}

test "the cheapest flow chooses the same rows as trying every set does" (seed: u32) {
  var rng = random.new(seed +% u32(each(0..5)))
  sections = 2 + rng.below(5)
  vacancies = List.filled_by(sections, _ => Size(max(rng.below(8) - 5, 0)))
  students = List.filled_by(8, _ => {
    Student { section: rng.below(sections), is_promised: rng.below(6) == 0 }
  })

  rows = List.filled_by(rng.below(14), _ => {
    student = rng.below(students.size)
    Row { student, to: (students[student].section + 1 + rng.below(sections - 1)) % sections }
  })

  expect best_rows(vacancies, students, rows) == best_of_every_set(vacancies, students, rows)
}
