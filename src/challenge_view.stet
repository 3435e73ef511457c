// A guest comes back quoting a ruling, the player replies, and the manager decides.
import extra/term_ui as ui
import extra/tui { Style }
import ./cases { Case, Count, Remedy }
import ./keys
import ./resort { Hearing, Reply, Resort, TellingId, Verdict }
import ./reviews
import ./widgets { bad, case_row, good, meter, run, speech, star_run, strong }

pub fn show_challenge(resort: Resort, story: TellingId) {
  cited = resort.cited(story)
  show_cases(resort, story, resort.received(resort.tellings[story].listener))
  ui.panel("Your reply (the manager is listening)", padding: (1, 0), () => {
    reply_row(
      keys.for_giving_in,
      "You're quite right. Have {cited.remedy.phrase}.",
      "  ${cited.remedy.price}",
    )
    for count in Count.all { reply_row(keys.for_excuse(count), excuse(count)) }
  })
}

pub fn show_verdict(resort: Resort, hearing: Hearing) {
  show_cases(resort, hearing.story, hearing.had)
  ui.panel("The manager rules", padding: (1, 0), () => {
    style = if hearing.verdict is :dismissed { good } else { bad }
    ui.text(decision(resort, hearing), style: Style { ..style, bold: true })
    ui.text(aftermath(hearing.verdict, hearing.reply, reviews.was_mishandled(resort, hearing)))
    review_row(resort, hearing)
  })
}

table excuse(count: Count) -> Str {
  :inconvenience => "Ah, but their inconvenience was worse."
  :stay          => "Ah, but their stay is longer."
  :loyalty       => "Ah, but their loyalty level is higher."
}

fn reply_row(key: Char, words: Str, price: Str = "") {
  ui.styled_text([run("[{key}] ", strong), run("“{words}”{price}")])
}

fn show_cases(resort: Resort, story: TellingId, had: Remedy) {
  guest = resort.guest(resort.tellings[story].listener)
  cited = resort.cited(story)
  rival = resort.guest(cited.guest)
  route = resort.route(story).map(id => resort.guest(id).name).join(" → ")
  ui.panel("{guest.name} is back", gap: 1, padding: (1, 0), border_style: bad, () => {
    ui.column(() => {
      ui.text(
        "“But you gave {rival.name} {cited.remedy.phrase} on {cited.day.title}!”",
        style: Style { ..speech, bold: true },
      )
      ui.text("“And for what? ‘{rival.complaint}’”", style: speech)
      ui.text("“What about me? {guest.complaint}”", style: speech)
    })

    ui.column(() => {
      comparison_row("", guest.name, rival.name, strong)
      for count in Count.all {
        comparison_row(count.title, meter(guest.case, count), meter(cited.case, count))
      }

      comparison_row("Was given", had.title, cited.remedy.title)
    })

    ui.text("Word got around: {route}")
  })
}

fn comparison_row(title: Str, own: Str, cited: Str, style: Style = Style {}) {
  case_row(title, own.pad_end(21) + cited, style)
}

fn review_row(resort: Resort, hearing: Hearing) {
  remark = if reviews.hides_lost_star(resort, hearing) {
    " (as low as it goes, but they'll remember)"
  } else {
    ""
  }

  ui.styled_text([
    run("Their review now: "),
    star_run(reviews.stars(resort, hearing.guest)),
    run(remark),
  ])
}

fn decision(resort: Resort, hearing: Hearing) -> Text {
  guest = resort.guest(hearing.guest)
  cited = resort.cited(hearing.story)
  match hearing.verdict {
    :upheld => "UPHELD. {guest.name} gets {cited.remedy.phrase}, for ${cited.remedy.price}."
    :unpaid => "UPHELD, and you haven't got ${cited.remedy.price}."
    :dismissed => "DISMISSED. The case is weaker on {weak_counts(guest.case, cited.case)}."
  }
}

fn weak_counts(own: Case, cited: Case) -> Text {
  weak = Count.all.filter(count => own.is_weaker_on(count, cited))
  weak.map(count => count.title.lower_ascii()).join(" and ")
}

// No two rows overlap, so their order doesn't matter.
table aftermath(verdict: Verdict, reply: Reply, was_mishandled: Bool) -> Str {
  :upheld    | _               | false => "They shouldn't have had to ask, and they take off a star."
  :upheld    | _               | true  => "Your excuse wasn't true. That's a star off, and another for having to ask."
  :unpaid    | _               | _     => "They check out at once, with the robe."
  :dismissed | :concede        | false => "They're owed it, but cited the wrong ruling. No payout, and no star off."
  :dismissed | :concede        | true  => "You have to take back your promise, and they take off a star."
  :dismissed | :distinguish(_) | false => "They can't argue with that. It was worth a try."
  :dismissed | :distinguish(_) | true  => "That isn't the excuse you gave, and they take off a star."
}
