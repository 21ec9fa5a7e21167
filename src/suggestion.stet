// Levels for a new library to start from. Each can be earned with no official document.
import ../share/ladder { Combination, Level, LevelName, Limit }
import ./state { Kind }

// A case's name is its kind's id.
pub table Paper | title: Str         | max_months: Int? | hint: Str {
  letter        | "Community letter" | 12               | "From a place of worship, street committee, ward councillor, stokvel or employer that knows you."
  school        | "School reference" | 12               | "From a teacher or the principal at your school, or at your child's."
  clinic        | "Clinic card"      | 24               | "The card or booklet from the clinic that you go to."
  affidavit     | "Affidavit"        | 6                | "A sworn statement of where you stay. It's free at any police station."
  identity      | "ID or permit"     | none             | "An ID, birth certificate, passport or asylum permit, from any country."
  bill          | "Utility bill"     | 12               | "A municipal account or a lease that has your name and address."
}

pub fn Paper.kind(self) -> Kind { Kind { name: @title, hint: @hint, max_months: @max_months } }

pub fn levels() -> List<Level> {
  community = level("community", "Community", 5, [
    [:letter, :letter],
    [:letter, :clinic],
    [:letter, :affidavit],
    [:school],
  ])

  full = level("full", "Full", 10, [
    [:letter, :letter, :school],
    [:letter, :letter, :identity],
    [:identity, :bill],
  ])

  [community, full]
}

fn level(id: Str, name: LevelName, limit: Limit, ways: [List<Paper>]) -> Level {
  var combinations = List<Combination>()
  for at, papers in ways {
    combinations.push(Combination { id: at, kinds: papers.map(paper => Text(paper.name)) })
  }

  Level { id, name, limit, combinations }
}
