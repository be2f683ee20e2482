// The rules, as they're seen in two sheets.
part of labels

spec fn is_label_of(contest: Contest, rank: Int, label: Label) -> Bool {
  contest.shape_of(rank) == label.shape
    and contest.entries[rank].feature.id == label.id
    and (contest.entries[rank].sheet is not none) == label.is_repeat
}

// `near` has every label that could touch the frame, in order, and they're all decided.
spec fn are_decided_near(contest: Contest, near: [Int], frame: Rect) -> Bool {
  are_rising(near)
    and (every rank in near { contest.has_decided(rank) })
    and every rank, reach in contest.reaches {
      if reach.meets(frame) { near.has(rank) }
    }
}

// The frame has this many of the contest's labels, whatever is decided later.
spec fn is_count_of(count: Int, contest: Contest, frame: Rect) -> Bool {
  is_count(count, contest.verdicts, contest.reaches, frame, contest.entries.size)
}

spec fn shows(contest: Contest, rank: Int, frame: Rect) -> Bool {
  contest.shape_of(rank) is some(shape) and shape.overlaps(frame)
}

// The sheet has decided every label that could touch it, and has just those that do.
spec fn has_labels_of(sheet: Sheet, contest: Contest) -> Bool {
  (every rank, reach in contest.reaches {
    if reach.meets(sheet.frame) { contest.has_decided(rank) }
  })
    and (every label in sheet.labels {
      label.shape.overlaps(sheet.frame)
        and any rank in 0..contest.entries.size { is_label_of(contest, rank, label) }
    })
    and every rank, entry in contest.entries {
      if contest.shape_of(rank) is some(shape) and shape.overlaps(sheet.frame) {
        sheet.labels.has(label_for(entry, shape))
      }
    }
}

// The edge of the map cuts no label's text.
spec fn is_on_map(sheet: Sheet, region: Rect) -> Bool {
  every label in sheet.labels { label.shape.has_text_within(region) }
}

// Each feature that's on the sheet has its label there or is listed, and every reason is true.
spec fn accounts_for_features(sheet: Sheet, contest: Contest) -> Bool {
  (every entry in contest.entries {
    if entry.sheet is none and entry.feature.site.shows_in(sheet.frame) {
      mentions(sheet.labels, sheet.left_off, entry.feature.id)
    }
  })
    and every left_off in sheet.left_off {
      any rank in 0..contest.entries.size { is_true_of(contest, rank, left_off, sheet.frame) }
    }
}

// Each repeating feature that's on the sheet has its whole name there, or is listed.
spec fn accounts_for_repeats(sheet: Sheet, contest: Contest) -> Bool {
  every entry in contest.entries {
    if entry.sheet is none
        and entry.feature.repeat is not none
        and entry.feature.site.shows_in(sheet.frame) {
      names_or_lists(sheet, entry.feature.id)
    }
  }
}

spec fn names_or_lists(sheet: Sheet, id: Str) -> Bool {
  (any label in sheet.labels { label.id == id and sheet.frame.covers(label.shape.bounds) })
    or any listed in sheet.left_off { listed.id == id and listed.reason is not :elsewhere }
}

// The name isn't on the sheet, and isn't some other sheet's repeat.
spec fn may_be_listed(contest: Contest, rank: Int, frame: Rect) -> Bool {
  0 <= rank < contest.entries.size
    and not shows(contest, rank, frame)
    and if contest.entries[rank].sheet is some(own) { own == frame }
}

spec fn must_be_listed(contest: Contest, rank: Int, frame: Rect) -> Bool {
  if not (0 <= rank < contest.entries.size) { return false }
  (entry, verdict) = (contest.entries[rank], contest.verdicts[rank])
  if entry.sheet is some(own) {
    return own == frame and verdict is :blocked(_) | :sheet_full | :misfit(_)
  }

  (entry.feature.repeat is none or verdict is :misfit(_))
    and entry.feature.site.shows_in(frame)
    and not shows(contest, rank, frame)
}

spec fn lists_what_it_should(sheet: Sheet, contest: Contest, near: [Int]) -> Bool {
  every rank in near {
    if must_be_listed(contest, rank, sheet.frame) {
      any listed in sheet.left_off {
        listed.id == contest.entries[rank].feature.id and explains(contest, rank, listed.reason)
      }
    }
  }
}

// A sheet's repeat is placed or listed, or else it's needless, and then the first name is.
proof fn repeat_is_accounted_for(sheet: Sheet, contest: Contest, near: [Int], rank: Int) {
  require sheet.frame.left < sheet.frame.right and sheet.frame.top < sheet.frame.bottom
  require repeats.is_lined_up(contest.entries), are_decided_near(contest, near, sheet.frame)
  require has_labels_of(sheet, contest), lists_what_it_should(sheet, contest, near)
  require 0 <= rank < contest.entries.size and contest.entries[rank].sheet == sheet.frame
  require contest.entries[rank].feature.site.shows_in(sheet.frame)
  claim names_or_lists(sheet, contest.entries[rank].feature.id)

  spec frame = sheet.frame
  if contest.verdicts[rank] is :placed(shape, _) {
    shapes.covered_shape_overlaps(shape, frame)
    return
  }

  if contest.verdicts[rank] is not :needless { return }

  spec first = first_rank(contest.entries, rank)
  prove 0 <= first < rank and contest.has_decided(first)

  // A first name that's placed is wholly on this sheet, and any other has no position at all.
  if contest.verdicts[first] is :placed(_, _) { return }

  site_that_shows_is_near(contest.entries[first].feature.site, frame, contest.reaches[first])
  prove near.has(first) and must_be_listed(contest, first, frame)
}

spec fn mentions(labels: [Label], left_off: [LeftOff], id: Str) -> Bool {
  (any label in labels { label.id == id }) or any listed in left_off { listed.id == id }
}

// The reason says what the verdict is, and names all the labels that were in the way and no others.
spec fn explains(contest: Contest, rank: Int, reason: Reason) -> Bool {
  entries = contest.entries
  0 <= rank < entries.size and match (contest.verdicts[rank], reason) {
    (:placed(_, _), :elsewhere) => true
    (:blocked(blockers), :blocked(by)) => {
      not by.is_empty()
        and (every blocker in blockers {
          0 <= blocker < rank and by.has(entries[blocker].feature.id)
        })
        and every id in by {
          any blocker in blockers { 0 <= blocker < rank and entries[blocker].feature.id == id }
        }
    }
    (:sheet_full, :sheet_full) => true
    (:misfit(found), :misfit(given)) => given == found
    else => false
  }
}

spec fn is_true_of(contest: Contest, rank: Int, left_off: LeftOff, frame: Rect) -> Bool {
  explains(contest, rank, left_off.reason)
    and contest.entries[rank].feature.id == left_off.id
    and may_be_listed(contest, rank, frame)
}

spec fn have_same_map(a: Placer, b: Placer) -> Bool {
  a.contest.entries.size == b.contest.entries.size
    and start_alike(a.contest, b.contest, a.contest.entries.size)
}

// Placers that are made from the same atlas have the same map.
fn same_atlas_gives_same_map(atlas: Atlas) -> ProofOnly<Bool> fails AtlasError {
  claim if succeeds { result }

  (a, b) = (Placer(atlas), Placer(atlas))
  proof_only(have_same_map(a, b))
}

// That's still so if one lists the features in another order.
fn order_of_features_is_ignored(atlas: Atlas, reordered: Atlas) -> ProofOnly<Bool>
    fails AtlasError {
  proved require identical(reordered, Atlas { ..atlas, features: reordered.features })
  proved require is_permutation(reordered.features, atlas.features)
  claim if succeeds { result }

  (a, b) = (Placer(atlas), Placer(reordered))
  (mine, theirs) = (atlases.ranked_entries(atlas), atlases.ranked_entries(reordered))

  // Without these two, only the longer search finds the proof.
  proof atlases.entries_are_shared(mine, atlas, theirs, reordered)
  proof atlases.entries_are_shared(theirs, reordered, mine, atlas)
  proof atlases.ranking_is_unique(mine, theirs)
  proof_only(have_same_map(a, b))
}

spec fn keep_apart(a: Label, b: Label, entries: [Entry]) -> Bool {
  every entry in entries {
    if a.id == entry.feature.id
        and b.id == entry.feature.id
        and entry.feature.repeat is some(repeat) {
      not a.shape.collides(b.shape, repeat.apart)
    }
  }
}

// The labels of two ranks have the gap between them, and `apart` if they're of one feature.
proof fn ranks_keep_their_distance(a: Contest, i: Int, b: Contest, j: Int) {
  require a.entries.size == b.entries.size, start_alike(a, b, a.entries.size)
  require repeats.is_lined_up(a.entries)
  require 0 <= i < a.entries.size, 0 <= j < a.entries.size
  claim if i != j and a.shape_of(i) is some(mine) and b.shape_of(j) is some(theirs) {
    not mine.collides(theirs, a.gap)
      and keep_apart(label_for(a.entries[i], mine), label_for(b.entries[j], theirs), a.entries)
  }

  if i == j { return }
  mine = a.shape_of(i) else return
  theirs = b.shape_of(j) else return
  labels_are_clear(a, i, b, j)
  labels_are_clear(b, j, a, i)
  spec needed = least_space(a.entries[i], a.entries[j], a.gap)
  prove every entry in a.entries {
    if entry.feature.id == a.entries[i].feature.id {
      identical(entry.feature, a.entries[i].feature)
    }
  }

  shapes.wider_gap_collides_too(mine, theirs, a.gap, needed)

  // What's needed is at least the gap, and between names of one feature it's at least `apart` too.
  if a.entries[i].feature.repeat is some(repeat) {
    shapes.wider_gap_collides_too(mine, theirs, repeat.apart, needed)
  }
}

type Request = sheet(column: Int, row: Int) | whole_map

inline fn Placer.answer(edit self, request: Request) -> Sheet? {
  match request {
    :sheet(column, row) => @sheet(column, row)
    :whole_map => @whole_map()
  }
}

// Takes any sheet, or the whole map, from each of two placers, whatever they've been asked before.
// They still have the same map afterward.
fn sheets_line_up(
  edit a: Placer,
  edit b: Placer,
  for_a: Request,
  for_b: Request,
) -> (Sheet, Sheet)? {
  proved require have_same_map(a, b)
  claim have_same_map(a, b)

  // A label on one sheet that touches the other is on that too, with the same position and shape.
  claim if result is some((first, second)) {
    every label in first.labels {
      if label.shape.overlaps(second.frame) { second.labels.has(label) }
    }
  }

  // So no point of a label is lost at the other's edge, whatever the test for touching says.
  claim if result is some((first, second)) {
    every label in first.labels {
      if label.shape.shows_in(second.frame) { second.labels.has(label) }
    }
  }

  // No label on one collides with a different label on the other, which may be the same sheet.
  claim if result is some((first, second)) {
    every mine in first.labels {
      every theirs in second.labels {
        mine == theirs or not mine.shape.collides(theirs.shape, a.contest.gap)
      }
    }
  }

  // Nor are two names of one feature closer than it asks.
  claim if result is some((first, second)) {
    every mine in first.labels {
      every theirs in second.labels {
        mine == theirs or keep_apart(mine, theirs, a.contest.entries)
      }
    }
  }

  first = try a.answer(for_a)
  second = try b.answer(for_b)
  spec count = a.contest.entries.size
  prove every rank in 0..count {
    if a.contest.has_decided(rank) and b.contest.has_decided(rank) {
      a.contest.shape_of(rank) == b.contest.shape_of(rank)
    }
  } by {
    contests_agree(a.contest, b.contest, rank)
  }

  prove every rank in 0..count {
    if a.contest.shape_of(rank) is some(shape) { b.contest.reaches[rank].covers(shape.bounds) }
  }

  prove every label in first.labels {
    any rank in 0..count { is_label_of(a.contest, rank, label) }
  }

  prove every label in first.labels {
    if label.shape.overlaps(second.frame) { label.shape.bounds.meets(second.frame) }
  }

  prove every label in first.labels {
    if label.shape.bounds.meets(second.frame) {
      any rank in 0..count { is_label_of(b.contest, rank, label) }
    }
  }

  prove every label in first.labels {
    every rank in 0..count {
      if is_label_of(b.contest, rank, label) and label.shape.overlaps(second.frame) {
        second.labels.has(label)
      }
    }
  }

  prove every i in 0..count {
    every j in 0..count {
      if i != j and a.contest.shape_of(i) is some(mine) and b.contest.shape_of(j) is some(theirs) {
        not mine.collides(theirs, a.contest.gap)
          and keep_apart(
            label_for(a.contest.entries[i], mine),
            label_for(b.contest.entries[j], theirs),
            a.contest.entries,
          )
      }
    }
  } by {
    ranks_keep_their_distance(a.contest, i, b.contest, j)
  }

  (first, second)
}
