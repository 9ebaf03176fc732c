// The words that stand for a spacing, such as UNC and "coarse".
import ./phrases { Mention }
import ./scan { Doubt, Scan }
import ./spacing
import ./trade_terms

// Returns the words that can give a spacing, and then the vague ones, which it hides. A screw
// that cuts its own thread has a coarse and a fine of its own, unless the line says UNC or UNF.
pub fn find(edit line: Scan, mentions: [Mention]) -> (List<Mention>, List<Mention>) {
  all = mentions.filter(it => it.fact is :series(_))
  has_own_thread =
    mentions.any(it => it.fact is :feature(name) and trade_terms.own_thread_features.has(name))
  if not has_own_thread or all.any(it => it.fact is :series(:unc | :unf)) { return (all, []) }
  vague = all.filter(it => it.fact is :series(:coarse | :fine))
  line.hide(phrases.positions(vague))
  (all.filter(it => it.fact is :series(:metric)), vague)
}

// Vague words are highlighted, unless the line states a spacing to check them against.
pub fn check_vague(edit line: Scan, vague: [Mention]) {
  if vague.is_empty() { return }
  line.unhide(phrases.positions(vague))
  if not line.part.has(:spacing) {
    why = "This screw cuts its own thread, so “coarse” or “fine” gives no spacing."
    line.leave_unread(Doubt(:spacing, phrases.positions(vague), why))
    return
  }

  for mention in vague { line.mark(mention.start, mention.end, :gives(:spacing)) }
  apply(edit line, vague)
}

pub fn apply(edit line: Scan, mentions: [Mention]) {
  for mention in mentions {
    :series(series) = mention.fact else continue
    if spacing.apply_series(edit line, series) { continue }
    why = "“{series.label}” doesn't settle on one spacing that fits this size."
    line.leave_unread(Doubt(:spacing, scan.between(mention.start, mention.end), why))
  }
}
