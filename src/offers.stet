// Decides which positions the search may pick from. It's only ever offered those that are safe to
// move to, so whatever it picks, no cable loses its protection and no unwanted trip is added.
import ./backup { Bars }
import ./probe { Probe }
import ./riding { Rides }
import ./safety
import ./suggestion { Change }
import ./survey { Survey }
import ./tally
import ./tree { Choice }
import ./unwanted

// What rules a position out besides its own loads and faults: the starts that it would carry, and
// the cables below that lean on it. `withheld` has the "Left" lines' changes, in the study's order.
pub type Offers { rides: Rides, bars: Bars, pub readonly withheld: List<Change> }

// Whether a position clears every fault in time for all the cables that it flows through.
inline fn spares_every_cable(edit probe: Probe, position: Size) -> Bool {
  probe.clears_in_time(position) and probe.exposed_above(position).is_empty()
}

// Whether a breaker may be moved to a position, as far as everything but the starts goes.
inline fn Offers.may_move(self, edit probe: Probe, index: Size, position: Size) -> Bool {
  site = probe.survey.site
  position != site.breakers[index].setting
    and not @bars.has(index, position)
    and safety.passes_load_and_overload_check(probe.survey, index, position)
    and spares_every_cable(edit probe, position)
}

inline fn count_unwanted(survey: Survey, index: Size, rides: Rides, choice: Choice) -> Size {
  rides.of(index, choice.column).trips
    + Int(unwanted.excess_load(survey, index, choice.column) is not none)
}

// An unwanted trip outweighs any number of blackouts, and depends on no other breaker's setting. So
// only the choices with the fewest can be best, and the search needn't count them.
fn keep_fewest_unwanted(survey: Survey, index: Size, rides: Rides, edit choices: List<Choice>) {
  present = copy choices[0]
  now = count_unwanted(survey, index, rides, present)

  // No choice adds one.
  if now == 0 { return }

  fewest = choices
      .filter(choice => choice.kind is not :stays_unfit)
      .map(choice => count_unwanted(survey, index, rides, choice))
      .min()
    else return
  choices.retain(
    choice => choice == present or count_unwanted(survey, index, rides, choice) == fewest
  )
  if now > fewest { choices[0].kind = :stays_unfit }
}

// Lists what the search may pick for a breaker: its present setting, and then each other position
// that's safe in every arrangement, isn't barred and adds no trip on a start. A choice's column is
// its position. Returns how many there were before those with needless unwanted trips were dropped.
pub simd fn Offers.list_choices(
  self,
  edit probe: Probe,
  index: Size,
  edit choices: List<Choice>,
) -> Size {
  site = probe.survey.site
  setting = site.breakers[index].setting
  is_protected = site.overload(index, setting) is none and spares_every_cable(edit probe, setting)
  choices.clear()
  choices.push(Choice {
    column: u32(setting),
    kind: if is_protected { :stays } else { :stays_unfit },
  })

  for at, position in site.positions(index) {
    if not @rides.of(index, at).adds_trip and @may_move(edit probe, index, at) {
      keeps_rating = position.rating == site.position(index).rating
      choices.push(Choice {
        column: u32(at),
        kind: if keeps_rating { :changes } else { :changes_rating },
      })
    }
  }

  offered = choices.size
  keep_fewest_unwanted(probe.survey, index, @rides, edit choices)
  offered
}

// Returns the first position that only a start bars.
fn Offers.find_withheld(self, edit probe: Probe, index: Size) -> Change? {
  for position in 0..probe.survey.site.positions(index).size {
    if @rides.of(index, position).adds_trip and @may_move(edit probe, index, position) {
      return Change { breaker: index, position }
    }
  }

  none
}

// Bars positions for the sake of each breaker that leaves a cable unprotected and can't be moved.
// The bars may leave a breaker above with no choice in its turn, so this works upward.
//
// One that can be moved is sure to be, so nothing is barred for its sake.
pub fn Offers.new(survey: Survey) -> Offers {
  (site, settings) = (survey.site, survey.site.settings())
  var offers = Offers { rides: Rides(site), bars: Bars(settings.size), withheld: [] }
  var probe = Probe(survey), choices = List<Choice>()
  for index, owners in reverse tally.exposed_cables(survey, settings) {
    if owners.is_empty() and site.overload(index, settings[index]) is none { continue }

    probe.move_to(index)
    if offers.list_choices(edit probe, index, edit choices) > 1 { continue }

    // This has to come first, since the new bars may hold the breaker itself.
    if offers.find_withheld(edit probe, index) is some(change) { offers.withheld.push(change) }
    offers.bars.add_for(edit probe, owners)
  }

  offers.withheld.reverse()
  offers
}
