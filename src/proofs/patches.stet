// Shows that runs which touch end up in the same patch.

part of patches

// Whether one of a span's cells is just south of one of another's.
spec fn is_under(south: Span, north: Span) -> Bool {
  south.row + 1 == north.row and south.from < north.to and north.from < south.to
}

spec fn Groups.is_ordered(self) -> Bool {
  every member, parent in @parents { parent <= member }
}

spec fn Groups.root(self, member: Size) -> Size {
  claim result <= member and (result >= @parents.size or @parents[result] >= result)
  decreases member

  if member < @parents.size and @parents[member] < member {
    @root(@parents[member])
  } else {
    member
  }
}

spec fn Groups.is_grouped_as(self, other: Groups) -> Bool {
  every member: Size { @root(member) == other.root(member) }
}

// What becomes of a root when the groups of two leaders are joined.
spec fn merged(root: Size, a: Size, b: Size) -> Size {
  if root == max(a, b) { min(a, b) } else { root }
}

proof fn shortcut_keeps_root(before: Groups, after: Groups, at: Size, member: Size) {
  require before.is_ordered(), at < before.parents.size
  require after.parents == before.parents.with_item_at(at, before.parents[before.parents[at]])
  claim after.root(member) == before.root(member)
  decreases member

  if member < after.parents.size and after.parents[member] < member {
    shortcut_keeps_root(before, after, at, after.parents[member])
  }
}

proof fn link_moves_root(before: Groups, after: Groups, a: Size, b: Size, member: Size) {
  require before.is_ordered(), max(a, b) < before.parents.size
  require before.root(a) == a, before.root(b) == b
  require after.parents == before.parents.with_item_at(max(a, b), min(a, b))
  claim after.root(member) == merged(before.root(member), a, b)
  decreases member

  if member < after.parents.size and after.parents[member] < member {
    link_moves_root(before, after, a, b, after.parents[member])
  }
}

// Whether the run at `index` is in the same group as each run under it, up to the one at `end`.
spec fn Groups.joins_below(self, runs: [MissedRun], index: Int, end: Int) -> Bool {
  0 <= index < runs.size and end <= runs.size and every other in 0..end {
    if is_under(runs[other].span, runs[index].span) { @root(other) == @root(index) }
  }
}

spec fn Groups.joins(self, runs: [MissedRun], end: Int) -> Bool {
  every index in 0..end { @joins_below(runs, index, index) }
}

// Whether none of the first `count` runs is under the one at `index`, or under a later one.
spec fn are_passed(runs: [MissedRun], count: Int, index: Int) -> Bool {
  0 <= index and count <= runs.size and every other in 0..count {
    every later in index..runs.size { not is_under(runs[other].span, runs[later].span) }
  }
}

// Whether the patches hold just the runs before `end`, each in the patch of its group.
spec fn are_filed(
  patches: [Patch],
  patch_of_group: Map<Size, Size>,
  groups: Groups,
  runs: [MissedRun],
  end: Int,
) -> Bool {
  (every index in 0..min(end, runs.size) {
    patch_of_group.get(groups.root(index)) is some(at) and at < patches.size
  })
    and every at, patch in patches {
      (every span in patch.spans {
        any run in runs { run.span == span }
      })
        and every index, run in runs {
          patch.spans.has(run.span)
            == (index < end and patch_of_group.get(groups.root(index)) == at)
        }
    }
}

// Whether a patch is made of whole runs, and has each run that touches one of its own.
spec fn Patch.is_closed(self, runs: [MissedRun]) -> Bool {
  opaque
  every span in @spans {
    (any run in runs { run.span == span }) and every run in runs {
      if is_under(span, run.span) or is_under(run.span, span) { @spans.has(run.span) }
    }
  }
}

proof fn filed_patches_are_closed(
  patches: [Patch],
  patch_of_group: Map<Size, Size>,
  groups: Groups,
  runs: [MissedRun],
) {
  require coverage.runs_are_separate(runs), groups.joins(runs, runs.size)
  require are_filed(patches, patch_of_group, groups, runs, runs.size)
  claim every patch in patches { patch.is_closed(runs) }
}

proof fn closed_patches_are_whole(patches: [Patch], runs: [MissedRun]) {
  require coverage.runs_are_separate(runs), have_same_cells(patches, runs)
  require every patch in patches { patch.is_closed(runs) }
  claim are_whole(patches)
}
