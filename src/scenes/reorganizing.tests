// Staff reorganize, and the model in staff.tests says where each document really is.
import server/scenarios
import ../main { state_of, with_museum }
import ./staff

// `misled` is how many references should have met the limits in README.md, if that's known.
fn reorganize(steps: [staff.Step], misled: Int? = none) {
  with_museum(() => {
    var museum = staff.Museum.open()
    for step in steps { museum.take_step(step) }
    museum.check()
    expect misled is none or misled == museum.misled.size
  })
}

const stop_watching: staff.Step = :upset(:kill_or_start_watcher)

test "whatever staff do, no reference is on the wrong file" (steps: List<staff.Step>)
    with scenarios {
  reorganize(steps)
}

test "the watcher follows any mix of renames and saves" (steps: List<staff.Step>) with scenarios {
  reorganize(steps.filter(step => step is not :upset(_)), misled: 0)
}

test "a save isn't doubted because another file changes while it's being read" with scenarios {
  steps: List<staff.Step> = [
    :check,
    :pause,
    :rename_folder(0),
    :save(0, :leaves_backup),
    :lunch,
    :rename(1, 5),
    :save(0, :keeps_versions),
    :lunch,
    :save(5, :deletes_document),
    :save(0, :deletes_document),
    :lunch,
    :save(0, :swaps_draft_in),
    :lunch,
    :save(0, :keeps_versions),
    :save(0, :leaves_backup),
  ]

  reorganize(steps, misled: 0)
}

test "with no watcher, a mix of renames and saves misleads only as README.md says" (
  steps: List<staff.Step>,
) with scenarios {
  reorganize([stop_watching] + steps.filter(step => step != stop_watching))
}

test "each unwatched save is tried with a move, and a newcomer in the old place" with scenarios {
  set_time_limit(120s)
  editor = each(staff.Editor.all)
  before: List<staff.Step> = each([], [:rename(0, 2)])
  place: staff.Place = if before.is_empty() { 0 } else { 2 }
  after: List<staff.Step> = each([], [:rename(place, 5)], [:rename_folder(0)])
  newcomer: List<staff.Step> =
    each([], [:rename(1, 0)], [:rename(4, 0)], [:upset(:create(0))], [:lunch, :upset(:create(0))])

  reorganize([stop_watching] + before + [:save(place, editor)] + after + newcomer)
}

test "the limits are real, and the watcher lifts them" with scenarios {
  steps: List<staff.Step> = each(
    [:save(0, :keeps_versions), :rename(0, 2)],
    [:rename(0, 2), :save(2, :keeps_versions)],
    [:save(0, :leaves_backup), :rename(0, 2), :upset(:create(0))],
  )

  is_watched = each(false, true)
  if is_watched {
    reorganize(steps, misled: 0)
  } else {
    reorganize([stop_watching] + steps, misled: 1)
  }
}

test "a saved document is a question too, if it's copied to where another was" with scenarios {
  with_museum(() => {
    var museum = staff.Museum.open()
    steps: List<staff.Step> = [
      stop_watching,
      :upset(:delete(0)),
      :save(1, :leaves_backup),
      :upset(:duplicate(1, 0)),
    ]
    for step in steps { museum.take_step(step) }
    museum.check()
    expect state_of("0") == "in doubt" and state_of("1") == "in doubt"
  })
}

test "a copy of the recorded version, put in its place, counts as a restore" with scenarios {
  reorganize([
    :upset(:kill_or_start_watcher),
    :upset(:duplicate(0, 2)),
    :save(0, :swaps_draft_in),
    :rename(0, 5),
    :rename(2, 0),
  ])
}

test "a copy isn't a restore while the edited original may be elsewhere" with scenarios {
  start: List<staff.Step> = each([], [stop_watching])
  reorganize(start + [:upset(:duplicate(0, 2)), :upset(:exchange(0, 2)), :save(2, :in_place)])
}

test "nor is it one once the watcher has seen the document go on elsewhere" with scenarios {
  steps: List<staff.Step> = each(
    [:save(0, :swaps_draft_in), :rename(0, 5), :upset(:duplicate(2, 0))],
    [:rename(0, 5), :upset(:duplicate(2, 0)), :save(5, :swaps_draft_in)],
    [:save(0, :swaps_draft_in), :upset(:exchange(0, 2))],
    [:upset(:exchange(0, 2)), :save(2, :swaps_draft_in)],
  )

  copy_it: List<staff.Step> = [:upset(:duplicate(0, 2))]
  reorganize(copy_it + steps)
}
