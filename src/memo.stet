// The policy that the player created, written up as a memo.
import unicode/wrapping
import ./cases { Case, Inconvenience, Loyalty, Remedy, all_cases, max_nights }
import ./game { Game, boat_tickets }
import ./ledger { Ruling }
import ./policy
import ./resort { Resort }
import ./reviews

// This leaves room for a scroll bar on a terminal with 80 columns.
const width = 76
const label_width = 10

pub type Line = heading(Text) | plain(Text) | chart_row(label: Text, cells: Text)

// Where the player stands with head office.
type Standing = at_work | resigned | finished

// The memo for the screen.
pub fn lines(game: Game) -> List<Line> {
  claim if game.scene is not :closed { fate never called }

  write_up(game.resort, game.tickets_used, if game.scene is :closed { :finished } else { :at_work })
}

// The memo that's printed when the player leaves.
pub fn printout(game: Game) -> Text {
  claim if game.scene is not :closed { fate never called }

  as_text(
    write_up(
      game.resort,
      game.tickets_used,
      if game.scene is :closed { :finished } else { :resigned },
    )
  )
}

fn write_up(resort: Resort, tickets_used: Size, standing: Standing) -> List<Line> {
  if resort.stays.is_empty() {
    return [:plain("You made no rulings. It's the only safe policy.")]
  }

  sections: List<List<Line>> = [
    summary(resort, tickets_used, standing),
    entitlements(resort),
    chart(resort.ledger.rulings),
    secrets(resort),
  ]
  var memo: List<Line> = [:heading("THE POLICY YOU ACCIDENTALLY CREATED")]
  for section in sections {
    memo.push(:plain(""))
    memo.extend(section)
  }

  memo
}

fn as_text(memo: [Line]) -> Text {
  memo
    .map(line => match line {
      :heading(words) | :plain(words) => words
      :chart_row(label, cells) => label + cells
    })
    .join("\n")
}

// Wraps a paragraph that hangs from `lead`.
fn paragraph(words: Str, lead: Str = "") -> List<Line> {
  indent = " ".repeat(lead.char_count())
  rows = wrapping.at_spaces(words, F64(width - indent.size), word => F64(word.char_count()))
  List.filled_by(rows.size, at => Line.plain("{if at == 0 { lead } else { indent }}{rows[at]}"))
}

fn summary(resort: Resort, tickets_used: Size, standing: Standing) -> List<Line> {
  rating = reviews.rating(resort) else panic("there has been a guest")
  ledger = resort.ledger
  lost = resort.hearings.count(hearing => hearing.verdict is not :dismissed)
  spent = "${(ledger.budget - ledger.funds).with_commas()} of ${ledger.budget.with_commas()}"
  appraisal = match standing {
    :at_work => "Rating so far: {rating} stars. Head office decides on Sunday night."
    :resigned => "Rating: {rating} stars. You resigned on {resort.today.title}."
    :finished => "Rating: {rating} stars. {fate(rating.tenths)}"
  }

  var section = paragraph(
    "You spent {spent} on {resort.stays.size.with_noun("guest")}, and lost {lost} of {resort.hearings.size.with_noun("challenge")}."
  ) + paragraph(appraisal)
  if tickets_used > 0 {
    section += paragraph("You used {tickets_used} of {boat_tickets} boat tickets.")
  }

  section
}

table fate(tenths: Int) -> Str {
  45..    => "Head office is adopting your policy worldwide."
  40..=44 => "You're promoted to a desk with a chair."
  33..=39 => "You may keep your job, and your name tag."
  25..=32 => "You've been moved to towels."
  else    => "You're fired. You receive an apology."
}

fn entitlements(resort: Resort) -> List<Line> {
  favors = policy.clauses(resort.ledger.rulings).filter(clause => clause.remedy is not :apology)
  var section: List<Line> = [:heading("ENTITLEMENTS (the first that fits applies)")]
  for at, clause in favors.sorted_by(favor => -favor.remedy.price) {
    guest = resort.guest(clause.guest)
    section += paragraph("{clause.remedy.title} for {beneficiary(clause.case)}.", clause_number(at))
    section += paragraph("See {guest.name}, {clause.day.title}: “{guest.complaint}”", "      ")
  }

  rest = if favors.is_empty() {
    "To everyone, we are very sorry."
  } else if all_cases.any(case => policy.owed(favors, case) is :apology) {
    "To everyone else, we are very sorry."
  } else {
    "An apology is no longer enough for anyone."
  }

  section + paragraph(rest, clause_number(favors.size))
}

fn clause_number(at: Size) -> Text { "§{at + 1}".pad_end(4) }

// Describes everyone whose case is at least as strong as this one.
fn beneficiary(case: Case) -> Text {
  who: Text = match case.loyalty {
    :basic => "anyone"
    :silver | :gold => "{case.loyalty.title} members and up"
    :platinum => "Platinum members"
  }

  stay: Text = if case.nights == 1 { "" } else { " staying {case.nights}+ nights" }
  trouble: Text = match case.inconvenience {
    :trifling => "any complaint at all"
    :annoying | :serious | :dreadful => "anything {case.inconvenience.name} or worse"
    :ruinous => "anything ruinous"
  }

  "{who}{stay}, over {trouble}"
}

table symbol(remedy: Remedy) -> Str {
  :apology    => "."
  :breakfast  => "B"
  :dinner     => "D"
  :upgrade    => "U"
  :free_night => "F"
}

// What every possible case is owed, in a block for each loyalty level.
fn chart(rulings: [Ruling]) -> List<Line> {
  stays = List.filled_by(max_nights, at => at + 1)
  titles = Loyalty.all.map(loyalty => loyalty.title.pad_end(2 * max_nights - 1)).join("   ")
  numbers = Loyalty.all.map(_ => stays.map(nights => "{nights}").join(" ")).join("   ")
  var section: List<Line> = [
    :heading("WHO IS OWED WHAT"),
    :plain(" ".repeat(label_width) + titles.trim_end()),
    :plain("Nights".pad_end(label_width) + numbers),
  ]
  for inconvenience in reverse Inconvenience.all {
    blocks = Loyalty.all.map(loyalty => {
      stays
        .map(nights => symbol(policy.owed(rulings, Case { inconvenience, nights, loyalty })))
        .join(" ")
    })

    section.push(:chart_row(inconvenience.title.pad_end(label_width), blocks.join("   ")))
  }

  legend = Remedy.all.map(remedy => "{symbol(remedy)} {remedy.title.lower_ascii()}").join("   ")
  section.push(:chart_row(" ".repeat(label_width), legend))
  open = all_cases.count(case => policy.gap(rulings, case) > 0)
  section + paragraph("Your rulings leave {open} of these {all_cases.size} cases open to argument.")
}

// The guests who got less than the policy owes them.
fn secrets(resort: Resort) -> List<Line> {
  debts = resort.guest_ids().flat_map(id => {
    guest = resort.guest(id)
    (had, owed) = (resort.received(id), policy.owed(resort.ledger.rulings, guest.case))
    if not owed.is_more_than(had) { return List<Line>() }
    ending = if resort.has_walked_out(id) { "has a lawyer" } else { "hasn't collected" }
    paragraph("{guest.name} got {had.phrase}, is owed {owed.phrase}, and {ending}.")
  })

  heading: List<Line> = [:heading("NOT TO BE MENTIONED AT THE POOL")]
  heading
    + if debts.is_empty() { paragraph("Nothing. Everyone got what they're owed.") } else { debts }
}
