part of outlook

// The stubs were counted from a lane that's at this stage.
spec fn Outlook.tallies(self, stubs: Stubs, lane: Lane, stage: Stage) -> Bool {
  stage.is_valid() and @is_for(stage.problem) and every band in 0..band_count {
    stubs.counts[band][lane] == stage.stub_count(@bands[band].end)
      and stubs.totals[band][lane] <= stage.stub_total(@bands[band].end)
  }
}

proof fn rows_have_same_stubs(
  spans: [Row],
  rooms: [Row],
  lane: Lane,
  stage: Stage,
  end: Int,
  count: Int,
) {
  spec places = range_list(0, min(count, stage.board_count))

  require stage.is_valid(),
    shows(spans, rooms, lane, stage),
    0 <= count <= spans.size,
    end <= 0xffff

  claim count_below(spans, rooms, lane, end, count)
    == places.count(place => stage.is_stub(place, end))
  claim total_below(spans, rooms, lane, end, count)
    == places.sum(place => if stage.is_stub(place, end) { stage.room(place) } else { 0 })

  if count > 0 {
    rows_have_same_stubs(spans, rooms, lane, stage, end, count - 1)
  }
}

proof fn later_boards_are_whole(stage: Stage, end: Int, count: Int) {
  require stage.is_valid(), stage.board_count <= count
  claim range_list(0, count).count(place => stage.is_stub(place, end))
    == range_list(0, stage.board_count).count(place => stage.is_stub(place, end))
  claim range_list(0, count)
      .sum(place => if stage.is_stub(place, end) { stage.room(place) } else { 0 })
    == range_list(0, stage.board_count)
      .sum(place => if stage.is_stub(place, end) { stage.room(place) } else { 0 })

  if count > stage.board_count { later_boards_are_whole(stage, end, count - 1) }
}

proof fn Outlook.counts_tally(self, stubs: Stubs, lane: Lane, stage: Stage) {
  require @is_for(stage.problem),
    @has_counted(stubs),
    stage.is_valid(),
    shows(stubs.spans, stubs.rooms, lane, stage)
  claim @tallies(stubs, lane, stage)

  prove every band in 0..band_count {
    stubs.counts[band][lane] == stage.stub_count(@bands[band].end)
      and stubs.totals[band][lane] <= stage.stub_total(@bands[band].end)
  } by {
    rows_have_same_stubs(stubs.spans, stubs.rooms, lane, stage, @bands[band].end, stubs.spans.size)
    later_boards_are_whole(stage, @bands[band].end, stage.packing.boards.size)
  }
}

spec fn count_under(stubs: Stubs, lane: Lane, band: Int) -> Int {
  if 0 < band <= band_count { stubs.counts[band - 1][lane] } else { 0 }
}

// The runs before `next` that were picked for the bands from `band` up do as well as any could.
spec fn Outlook.pick_leads(
  self,
  stubs: Stubs,
  lane: Lane,
  stage: Stage,
  band: Int,
  next: Int,
  picked: Int,
) -> Bool {
  count = count_under(stubs, lane, @single_bands) - count_under(stubs, lane, band)
  stage.step <= next <= stage.problem.runs.size
    and stage.is_led_by(@single_end(), next, count, picked)
}

proof fn Outlook.pick_keeps_lead(
  self,
  stubs: Stubs,
  lane: Lane,
  stage: Stage,
  band: Int,
  from: Int,
  picked: Int,
) {
  spec first = max(from, @bands[band].first_run)
  spec more = count_under(stubs, lane, band + 1) - count_under(stubs, lane, band)
  spec next = min(first + more, stage.problem.runs.size)

  require @tallies(stubs, lane, stage), 0 <= band < @single_bands, more >= 0
  require @pick_leads(stubs, lane, stage, band + 1, from, picked)

  claim @pick_leads(stubs, lane, stage, band, next, picked + @sizes_left[first] - @sizes_left[next])

  count = count_under(stubs, lane, @single_bands) - count_under(stubs, lane, band + 1)
  stage.leads_after_skipping(@bands[band].end, @single_end(), from, first, picked)
  stage.leads_after_taking(@single_end(), first, more, count, picked)
  size_splits(stage.problem.runs, first, next, stage.problem.runs.size)
}

// Whether the stubs will lose at least this much room.
spec fn loses_at_least(stage: Stage, room: Int) -> Bool {
  problem = stage.problem
  stage.packing.waste
    >= problem.total_size - problem.total_length + room - stage.saved_cuts() * problem.shop.blade
}

proof fn counted_ends_are_low(ends: [Int], limit: Int) {
  require every at, end in ends {
    every lower in 0..at { ends[lower] <= end }
  }

  claim every at in 0..ends.count(end => end <= limit) { ends[at] <= limit }

  if ends.size > 0 { counted_ends_are_low(ends[..ends.size - 1], limit) }
}
