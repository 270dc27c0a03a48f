// Follows whether the center is getting the power that it wants, and says when that changes.

// What was last reported. It's `unreported` before any demand, and after a demand that was short
// has ceased, so that whatever comes next is news.
pub type Service = unreported | served | short

// Something that the center would notice.
pub type Change = served | shedding | blackout

// How the service stands after a cycle, and what to report. The rows don't overlap. After a
// blackout, it's the next cycle that finds the shortage.
pub table after_cycle(
  before: Service,
  has_demand: Bool,
  has_supply_died: Bool,
  is_short: Bool,
) -> (Service, Change?) {
  _                      | false | _     | _     => (before, none)
  _                      | true  | true  | _     => (before, :blackout)
  :unreported or :served | true  | false | true  => (:short, :shedding)
  :short                 | true  | false | true  => (:short, none)
  :unreported or :short  | true  | false | false => (:served, :served)
  :served                | true  | false | false => (:served, none)
}
