// Sorts a passage's readings by the container that they show.
//
// It starts with no containers. The readings that are worst explained each suggest one more, and
// the suggestion that explains the most is kept, until none is left that enough readings prefer.
// The order of the readings makes no difference.
import ./align { Placement, Template, blank }
import ./anchor { Aligned }
import ./lookalike { symbol_limit }
import ./number { Number, series_width, width }
import ./ranking { Candidate, best_of }
import ./reading { Glyphs, Reading, unreadable }
import ./size_code
import ./tally { Tally, speaks_for }

// These four are in the units of `Placement.fit`. To count for a container, a reading has to fit
// it better than one matching character could, so two parts of a number are joined only if they
// overlap. It also has to prefer it to any other by more than one lookalike could make it.
const min_fit = 601
const clear_preference = 501

// One sure character makes a reading prefer its own symbol to a lookalike by at least this much.
const lookalike_preference = 251

// How much its readings have to prefer a container in all, for it to be more than a misreading.
const min_standing = 1500

const certain = 1_000_000  // more points than a reading can outweigh

const max_groups = 4
const max_attempts = 6
const suggestions_per_attempt = 4
const max_rounds = 6

// The evidence about one container. If it `is_confusable`, it and another may really be one.
// Unless it `is_anchored`, some character of its best number may not have been read in its place.
pub data Container { tally: Tally, best: Candidate, is_confusable: Bool, is_anchored: Bool }

// Stands in for a container, on the one line of a passage in which none was found.
pub const no_container: Container = Container {
  tally: Tally {},
  best: best_of(Tally {}),
  is_confusable: false,
  is_anchored: false,
}

// `fits` has the reading's fit to each group's template.
data Member { camera: Text, glyphs: Glyphs, placement: Placement, fits: List<Int>, preference: Int }

// A group `is_undecided` if its members fit the neighbor that was added after it just as well.
// Their `fits` then lack the neighbor's.
data Group { template: Template, members: List<Member> = [], is_undecided: Bool = false }

// `best_fits` has each reading's fit to the template that suits it best, or 0 if none does.
data Grouping { groups: List<Group>, best_fits: List<Int> }

// Returns the containers, with the best attested first.
pub fn containers(readings: [Reading]) -> List<Container> {
  claim result.size <= 4
  claim every container in result { container.tally.is_from(readings) }
  claim every container in result { container.best == best_of(container.tally) }

  groups = best_grouping(size_code.cut_off(readings)).groups
  var found = List<Container>()
  for at, group in groups {
    var is_confusable = false
    for other in 0..groups.size {
      if other != at and are_confusable(groups, at, other) { is_confusable = true }
    }

    // The groups are made of the cut readings, and those of the ones that were sent.
    tally = group.tally()
    prove tally.is_from(readings)

    best = best_of(tally)
    aligned =
      group.members.map(member => Aligned { glyphs: member.glyphs, placement: member.placement })
    is_anchored = anchor.is_anchored(best.number, aligned, group.template)
      and not size_code.may_finish(readings, group.template)
    found.push(Container { tally, best, is_confusable, is_anchored })
  }

  found.sorted_by(container => (-container.tally.top_score(), container.tally.consensus()))
}

fn best_grouping(readings: [Reading]) -> Grouping {
  claim result.groups.size <= max_groups and are_from(result.groups, readings)

  var best = assign(readings, [])
  for _ in 0..max_attempts {
    invariant best.groups.size < max_groups and are_from(best.groups, readings)

    known = best.templates()
    trials = suggestions(readings, [blank] + known, best)
      .map(template => settle(readings, known + [template]))
    trial = trials.max_by(trial => trial.best_fits.sum()) else break
    if trial.best_fits.sum() <= best.best_fits.sum() { break }
    if trial.groups.size == max_groups { return trial }
    best = trial
  }

  // Misreadings seldom turn a number into another of its series, so one clear reading of such a
  // neighbor is enough to report it.
  if suggestions(readings, best.templates(), best).first() is some(neighbor) {
    return best.with_neighbor(readings, neighbor, clear_preference)
  }

  // No reading can clearly prefer a neighbor that differs in just one lookalike.
  lookalike = best.groups.flat_map(group => group.neighbors()).min() else return best
  best.with_neighbor(readings, lookalike, lookalike_preference)
}

// A group that would be left with no readings keeps those that it had, for the clerk to see.
fn Grouping.with_neighbor(
  self,
  readings: [Reading],
  neighbor: Template,
  min_preference: Int,
) -> Grouping {
  proved require are_from(@groups, readings)
  claim result.groups.size == @groups.size + 1 and are_from(result.groups, readings)

  var grouping = assign(readings, @templates() + [neighbor], min_preference)
  for at, before in @groups {
    if grouping.groups[at].members.is_empty() {
      grouping.groups[at] = Group { ..before, is_undecided: true }
    }
  }

  grouping
}

// The other valid numbers of the group's series whose ends its readings surely show.
fn Group.neighbors(self) -> List<Template> {
  @members.filter_map(member => {
    var shown = @template
    for column in series_width..width {
      glyph = try member.placement.columns[column]
      if glyph.symbol != shown[column] and not glyph.is_sure() { return none }
      shown[column] = glyph.symbol
    }

    if shown != @template and Number.of(shown.utf8_lossy()) is not none { shown } else { none }
  })
}

fn Grouping.templates(self) -> List<Template> { @groups.map(group => group.template) }

// Returns the numbers in the bases' series that the readings would gain most from.
fn suggestions(readings: [Reading], bases: [Template], grouping: Grouping) -> List<Template> {
  var gains = Map<Template, Int>()
  for at, reading in readings {
    for base in bases {
      template = in_series_of(base, reading)
      fit = align.place(reading.glyphs, template).fit
      gain = fit - grouping.best_fits[at]
      if fit >= min_fit and gain >= clear_preference { gains.get_or_insert(template, 0) += gain }
    }
  }

  ranked = gains.entry_list().sorted_by(entry => (-entry.value, entry.key))
  ranked.first_items(suggestions_per_attempt).map(entry => entry.key)
}

// Returns the number that the reading shows, if it begins as the base does. Any number begins as
// `blank` does.
fn in_series_of(base: Template, reading: Reading) -> Template {
  var start = blank, tally = Tally {}
  for column in 0..series_width {
    start[column] = base[column]
    if base[column] != unreadable { tally.points[column][base[column]] = certain }
  }

  tally.add_camera([align.place(reading.glyphs, start)])
  template_of(tally)
}

// Assigns the readings to the templates and remakes the templates from their readings, until
// nothing changes. Then it drops any groups that too few readings prefer, weakest first.
fn settle(readings: [Reading], take templates: List<Template>) -> Grouping {
  claim result.groups.size <= (old templates).size and are_from(result.groups, readings)

  loop {
    var grouping = assign(readings, templates)
    for _ in 0..max_rounds {
      remade = grouping.groups.map(group => template_of(group.tally()))
      if remade == templates { break }
      templates = remade
      grouping = assign(readings, templates)
    }

    weakest = grouping.groups.find_min_by(group => group.standing()) else return grouping
    if grouping.groups[weakest].standing() >= min_standing { return grouping }
    _ = templates.remove(weakest)
  }
}

// A reading that could be of two containers, such as the owner's code that they share, counts for
// neither.
fn assign(
  readings: [Reading],
  templates: [Template],
  min_preference: Int = clear_preference,
) -> Grouping {
  claim result.groups.size == templates.size and are_from(result.groups, readings)

  var groups = templates.map(template => Group { template }), best_fits = List<Int>()
  for reading in readings {
    placements = templates.map(template => align.place(reading.glyphs, template))
    fits = placements.map(placement => placement.fit)

    var best = 0, second = 0
    for fit in fits {
      second = max(second, min(best, fit))
      best = max(best, fit)
    }

    best_fits.push(best)
    preference = best - second
    if best >= min_fit and preference >= min_preference {
      at = fits.find(best) else panic("a positive fit is one of the fits")
      groups[at].members.push(Member {
        camera: reading.camera,
        glyphs: reading.glyphs,
        placement: placements[at],
        fits,
        preference,
      })
    }
  }

  Grouping { groups, best_fits }
}

// The best valid number, in the columns that were seen. A misreading with a wrong check digit
// therefore can't be a template, and gains little by having a group of its own.
fn template_of(tally: Tally) -> Template {
  best = best_of(tally).number.text
  var template = tally.consensus()
  for column in 0..width {
    if template[column] != unreadable { template[column] = best[column] }
  }

  template
}

// Every character that the groups have lined up is one of the readings'.
spec fn are_from(groups: [Group], readings: [Reading]) -> Bool {
  every group in groups {
    every member in group.members {
      any reading in readings { member.placement.is_made_of(reading.glyphs) }
    }
  }
}

spec fn Group.accounts_for(self, tally: Tally) -> Bool {
  every column in 0..width {
    every symbol in 0..symbol_limit {
      tally.points[column][symbol] == 0 or any member in @members {
        member.placement.columns[column] is some(glyph) and speaks_for(glyph, symbol)
      }
    }
  }
}

fn Group.tally(self) -> Tally {
  claim @accounts_for(result)

  var tally = Tally {}
  for _, members in @members.group_by(member => member.camera) {
    invariant @accounts_for(tally)

    tally.add_camera(members.map(member => member.placement))
  }

  tally
}

// Adds up the preferences beyond what it takes to be a member. As in a tally, a camera counts for
// no more than two of its readings.
fn Group.standing(self) -> Int {
  var total = 0
  for _, members in @members.group_by(member => member.camera) {
    total += members
      .map(member => member.preference - clear_preference)
      .sorted()
      .last_items(2)
      .sum()
  }

  total
}

// Two similar numbers may be two cameras' readings of one container. They're known to be two only
// if at least two cameras each read both.
fn are_confusable(groups: [Group], a: Size, b: Size) -> Bool {
  if groups[a].is_undecided or groups[b].is_undecided { return true }
  if not is_alike(groups[a], b) and not is_alike(groups[b], a) { return false }
  differences(groups[a].template, groups[b].template) < 2
    or groups[a].cameras().intersection(groups[b].cameras()).size < 2
}

// Whether the group's readings fit the other template at least half as well as their own.
fn is_alike(group: Group, other: Size) -> Bool {
  2 * group.members.sum(member => member.fits[other])
    >= group.members.sum(member => member.placement.fit)
}

fn Group.cameras(self) -> Set<Text> { Set.of(@members.map(member => member.camera)) }

fn differences(a: Template, b: Template) -> Int {
  var count = 0
  for column in 0..width {
    if a[column] != b[column] and a[column] != unreadable and b[column] != unreadable { count += 1 }
  }

  count
}
