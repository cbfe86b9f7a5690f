// Works out what each change would save, by replaying the visits with that change made.
import ./asking_once
import ./budget { Times }
import ./caching { History, was_seen_to_change }
import ./field { Field }
import ./joined_cache
import ./connection { Connection, Positive }
import ./loading
import ./remedy { Remedy, Uncached, can_apply }
import ./reshaping { Reshaping }
import ./screen { Screen }
import ./tracing
import ./unused { is_unused }
import ./visit { Visit, is_visit_of }

// Reads are given by their positions.
pub type Change = reshape(Reshaping) | ask_once(read: Size) | cache(read: Size)

// In microseconds. It's negative if the change would make a visit slower.
pub data Saving { first: Int, repeat: Int }

pub data Suggestion { change: Change, saving: Saving }
pub data UnusedField { read: Size, field: Field, json_bytes: Int, saving: Saving }

// Both lists start with what saves most. `unlisted` counts the other unused fields.
pub data Savings { fields: List<UnusedField>, unlisted: Size, suggestions: List<Suggestion> }

// What was measured of a screen that loaded.
pub data Study {
  connection: Connection,
  screen: read Screen,
  first: read Visit,
  repeat: read Visit,
  times: read Times,
}

spec fn Study.has_true_visits(self) -> Bool {
  is_visit_of(@screen, @first) and is_visit_of(@screen, @repeat)
}

// Whether no screen uses these fields of the read at this position.
spec fn are_unused(screens: [Screen], screen: Screen, position: Int, names: Set<Field>) -> Bool {
  screen.reads.get(position) is some(target)
    and every name in names { is_unused(screens, target, name) }
}

spec fn drop_only_unused(screens: [Screen], screen: Screen, remedies: [Remedy]) -> Bool {
  every position, remedy in remedies { are_unused(screens, screen, position, remedy.dropped) }
}

// Caching is never suggested for a read whose response was seen to change.
spec fn Study.may_suggest(self, change: Change, history: History) -> Bool {
  if change is :cache(position) {
    @screen.repeat_after_s is not none
      and not was_seen_to_change(history, @first, @repeat, position)
  }
}

// With gzip, a field with less JSON may cost more, so this many of a read's largest are timed, even
// if fewer are listed. Timing them all would take a map with many keys quadratic time.
const fields_to_time = 100

// Lists up to `max_fields` of each read's unused fields. `screens` is all of the app's, with
// their links traced, and `history` is the whole run's.
pub fn Study.savings(self, screens: [Screen], history: History, max_fields: Positive) -> Savings {
  proved require @has_true_visits()
  proved require if @traced() returns known { screens.has(known) }

  // No field that any screen shows or feeds to a request is listed, or trimmed for any saving.
  claim every one in result.fields {
    @traced().reads.get(one.read) is some(target) and is_unused(screens, target, one.field)
  }

  claim before Study.saving(_, remedies) { drop_only_unused(screens, @traced(), remedies) }

  claim every one in result.suggestions { one.saving.first > 0 or one.saving.repeat > 0 }
  claim every one in result.suggestions { @may_suggest(one.change, history) }

  var fields = List<UnusedField>(), unlisted: Size = 0, droppable = List<Set<Field>>()
  own = @traced()
  for position, described in own.reads {
    invariant droppable.size == position
    invariant every done, names in droppable { are_unused(screens, own, done, names) }
    invariant every one in fields {
      own.reads.get(one.read) is some(target) and is_unused(screens, target, one.field)
    }

    found = unused.find(screens, described, @first.contents(position), @repeat.contents(position))
    fields.extend(@costliest(position, found, max_fields))
    unlisted += max(found.size - max_fields, 0)
    droppable.push(Set.of(found.keys()))
  }

  fields.sort_by(one => (-one.saving.first, -one.saving.repeat))
  Savings { fields, unlisted, suggestions: @suggestions(droppable, history) }
}

fn Study.traced(self) -> Screen { tracing.traced(@screen, @first, @repeat) }

// Returns those of a read's unused fields that cost most over both visits. `found` has each one's
// bytes of JSON.
fn Study.costliest(
  self,
  position: Size,
  found: Map<Field, Int>,
  count: Positive,
) -> List<UnusedField> {
  proved require @has_true_visits()

  claim every one in result { one.read == position and found.has(one.field) }
  claim before Study.saving(_, remedies) {
    remedies.size == @screen.reads.size and every at, one in remedies {
      every name in one.dropped { at == position and found.has(name) }
    }
  }

  largest = found.entry_list().sorted_by(entry => -entry.value)
  var timed = List<UnusedField>()
  for entry in largest.first_items(max(count, fields_to_time)) {
    invariant every one in timed { one.read == position and found.has(one.field) }

    var remedies = List.filled(@screen.reads.size, Remedy {})
    remedies[position].dropped.add(entry.key)
    timed.push(UnusedField {
      read: position,
      field: entry.key,
      json_bytes: entry.value,
      saving: @saving(remedies),
    })
  }

  timed.sort_by(one => (-one.saving.first - one.saving.repeat, -one.saving.first))
  timed.truncate(count)
  timed
}

// Returns the changes that would save time. `droppable` has each read's unused fields.
fn Study.suggestions(self, droppable: [Set<Field>], history: History) -> List<Suggestion> {
  proved require @has_true_visits()

  claim every one in result { one.saving.first > 0 or one.saving.repeat > 0 }
  claim every one in result { @may_suggest(one.change, history) }
  claim before Study.saving(_, remedies) {
    every position, one in remedies {
      position < @screen.reads.size
        and every name in one.dropped { droppable.get(position) is some(names) and names.has(name) }
    }
  }

  var suggestions = reshaping.worth_trying(@screen, @first, @repeat, droppable).map(one => {
    Suggestion { change: :reshape(one), saving: @saving(one.remedies(@screen, droppable)) }
  })

  for position in 0..@screen.reads.size {
    invariant every one in suggestions { @may_suggest(one.change, history) }

    if @saving_if_asked_once(position) is some(saving) {
      suggestions.push(Suggestion { change: :ask_once(position), saving })
    }

    if @saving_if_cached(position, history) is some(saving) {
      suggestions.push(Suggestion { change: :cache(position), saving })
    }
  }

  suggestions.retain(one => one.saving.first > 0 or one.saving.repeat > 0)
  suggestions.sort_by(one => (-one.saving.first, -one.saving.repeat))
  suggestions
}

fn Study.saving_if_asked_once(self, position: Size) -> Saving? {
  (first, repeat) = try asking_once.visits_if_set(@screen, @first, @repeat, position)
  Saving {
    first: @times.first.time - loading.of(@connection, budget.transfers_of(@screen, first)).time,
    repeat: @times.repeat.time - loading.of(@connection, budget.transfers_of(@screen, repeat)).time,
  }
}

fn Study.saving_if_cached(self, position: Size, history: History) -> Saving? {
  if not caching.may_suggest(@screen, @first, @repeat, position, history) { return none }
  transfers = caching.transfers_if_fresh(@screen, @first, @repeat, position)
  Saving { first: 0, repeat: @times.repeat.time - loading.of(@connection, transfers).time }
}

fn Study.saving(self, remedies: [Remedy]) -> Saving {
  proved require @has_true_visits() and can_apply(@screen, remedies)

  // A saving is the measured time, less that of the same visit with the remedies.
  claim result.first
    == @times.first.time
      - loading.of(@connection, remedy.apply(@screen, @first, remedies).transfers).time
  claim result.repeat
    == @times.repeat.time
      - loading.of(
        @connection,
        remedy.apply(@screen, @repeat, remedies, @uncached(remedies)).transfers,
      ).time

  Saving {
    first: @times.first.time - @time_with(@first, remedies),
    repeat: @times.repeat.time - @time_with(@repeat, remedies, @uncached(remedies)),
  }
}

fn Study.uncached(self, remedies: [Remedy]) -> Uncached {
  proved require @has_true_visits() and can_apply(@screen, remedies)

  joined_cache.uncached(@screen, @first, @repeat, remedies)
}

fn Study.time_with(
  self,
  visit: Visit,
  remedies: [Remedy],
  uncached: Uncached = Uncached {},
) -> Int {
  proved require is_visit_of(@screen, visit) and can_apply(@screen, remedies)

  loading.of(@connection, remedy.apply(@screen, visit, remedies, uncached).transfers).time
}
