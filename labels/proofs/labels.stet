// The rules, as they're seen in two sheets.
part of labels

spec fn is_label_of(contest: Contest, rank: Int, label: Label) -> Bool {
  contest.shape_of(rank) is some(shape) and label == label_for(contest.entries[rank], shape)
}

// The edge of the map cuts no label's text.
spec fn is_on_map(sheet: Sheet, region: Rect) -> Bool {
  every label in sheet.labels { label.shape.has_text_within(region) }
}

// Each feature that's on the sheet has its label there or is listed, and every reason is true.
spec fn accounts_for_features(sheet: Sheet, contest: Contest) -> Bool {
  (every entry in contest.entries {
    if entry.feature.site.shows_in(sheet.frame) {
      mentions(sheet.labels, sheet.left_off, entry.feature.id)
    }
  })
    and every left_off in sheet.left_off {
      any rank in 0..contest.entries.size { is_true_of(contest, rank, left_off, sheet.frame) }
    }
}

spec fn mentions(labels: [Label], left_off: [LeftOff], id: Str) -> Bool {
  (any label in labels { label.id == id }) or any listed in left_off { listed.id == id }
}

// The reason says what the verdict is, and names all the labels that were in the way and no others.
spec fn explains(contest: Contest, rank: Int, reason: Reason) -> Bool {
  entries = contest.entries
  0 <= rank < entries.size and match (contest.verdicts[rank], reason) {
    (:placed(_, _), :elsewhere) => true
    (:blocked(blockers, own_name), :blocked(by)) => {
      not by.is_empty()
        and (every blocker in blockers {
          0 <= blocker < rank and by.has(entries[blocker].feature.id)
        })
        and (if own_name is not none { by.has(entries[rank].feature.id) })
        and every id in by {
          (own_name is not none and id == entries[rank].feature.id)
            or any blocker in blockers { 0 <= blocker < rank and entries[blocker].feature.id == id }
        }
    }
    (:misfit(found), :misfit(given)) => given == found
    else => false
  }
}

spec fn is_true_of(contest: Contest, rank: Int, left_off: LeftOff, frame: Rect) -> Bool {
  explains(contest, rank, left_off.reason)
    and contest.entries[rank].feature.id == left_off.id
    and not (contest.shape_of(rank) is some(shape) and shape.overlaps(frame))
}

spec fn have_same_map(a: Placer, b: Placer) -> Bool {
  a.contest.entries.size == b.contest.entries.size
    and start_alike(a.contest, b.contest, a.contest.entries.size)
}

// Placers that are made from the same atlas have the same map.
fn same_atlas_gives_same_map(atlas: Atlas) -> ProofOnly<Bool> fails AtlasError {
  claim if succeeds { result }

  (a, b) = (Placer(atlas), Placer(atlas))
  proof_only(have_same_map(a, b))
}

// That's still so if one lists the features in another order.
fn order_of_features_is_ignored(atlas: Atlas, reordered: Atlas) -> ProofOnly<Bool>
    fails AtlasError {
  proved require identical(reordered, Atlas { ..atlas, features: reordered.features })
  proved require is_permutation(reordered.features, atlas.features)
  claim if succeeds { result }

  (a, b) = (Placer(atlas), Placer(reordered))
  proof atlases.ranking_is_unique(a.contest.entries, b.contest.entries)
  proof_only(have_same_map(a, b))
}

type Request = sheet(column: Int, row: Int) | whole_map

inline fn Placer.answer(edit self, request: Request) -> Sheet? {
  match request {
    :sheet(column, row) => @sheet(column, row)
    :whole_map => @whole_map()
  }
}

// Takes any sheet, or the whole map, from each of two placers, whatever they've been asked before.
// They still have the same map afterward.
fn sheets_line_up(
  edit a: Placer,
  edit b: Placer,
  for_a: Request,
  for_b: Request,
) -> (Sheet, Sheet)? {
  proved require have_same_map(a, b)
  claim have_same_map(a, b)

  // A label on one sheet that touches the other is on that too, with the same position and shape.
  claim if result is some((first, second)) {
    every label in first.labels {
      if label.shape.overlaps(second.frame) { second.labels.has(label) }
    }
  }

  // So no point of a label is lost at the other's edge, whatever the test for touching says.
  claim if result is some((first, second)) {
    every label in first.labels {
      if label.shape.shows_in(second.frame) { second.labels.has(label) }
    }
  }

  // No label on one collides with a different label on the other, which may be the same sheet.
  claim if result is some((first, second)) {
    every mine in first.labels {
      every theirs in second.labels {
        mine == theirs or not mine.shape.collides(theirs.shape, a.contest.gap)
      }
    }
  }

  first = try a.answer(for_a)
  second = try b.answer(for_b)
  spec count = a.contest.entries.size
  prove every rank in 0..count {
    if a.contest.has_decided(rank) and b.contest.has_decided(rank) {
      a.contest.shape_of(rank) == b.contest.shape_of(rank)
    }
  } by {
    contests_agree(a.contest, b.contest, rank)
  }

  prove every rank in 0..count {
    if a.contest.shape_of(rank) is some(shape) { b.contest.reaches[rank].covers(shape.bounds) }
  }

  prove every label in first.labels {
    any rank in 0..count { is_label_of(a.contest, rank, label) }
  }

  prove every label in first.labels {
    if label.shape.overlaps(second.frame) { label.shape.bounds.meets(second.frame) }
  }

  prove every label in first.labels {
    if label.shape.bounds.meets(second.frame) {
      any rank in 0..count { is_label_of(b.contest, rank, label) }
    }
  }

  prove every label in first.labels {
    every rank in 0..count {
      if is_label_of(b.contest, rank, label) and label.shape.overlaps(second.frame) {
        second.labels.has(label)
      }
    }
  }

  prove every i in 0..count {
    every j in 0..count {
      if i != j and a.contest.shape_of(i) is some(mine) and b.contest.shape_of(j) is some(theirs) {
        not mine.collides(theirs, a.contest.gap)
      }
    }
  } by {
    labels_are_clear(a.contest, i, b.contest, j)
    labels_are_clear(b.contest, j, a.contest, i)
  }

  (first, second)
}
