// Shows that spans which touch end up in the same patch.

part of patches

// Whether one of a span's cells is just south of one of another's.
spec fn is_under(south: Span, north: Span) -> Bool {
  south.row + 1 == north.row and south.from < north.to and north.from < south.to
}

spec fn Groups.is_ordered(self) -> Bool {
  every member, parent in @parents { parent <= member }
}

spec fn Groups.root(self, member: Size) -> Size {
  claim result <= member and (result >= @parents.size or @parents[result] >= result)
  decreases member

  if member < @parents.size and @parents[member] < member {
    @root(@parents[member])
  } else {
    member
  }
}

spec fn Groups.is_grouped_as(self, other: Groups) -> Bool {
  every member: Size { @root(member) == other.root(member) }
}

// What becomes of a root when the groups of two leaders are joined.
spec fn merged(root: Size, a: Size, b: Size) -> Size {
  if root == max(a, b) { min(a, b) } else { root }
}

proof fn shortcut_keeps_root(before: Groups, after: Groups, at: Size, member: Size) {
  require before.is_ordered(), at < before.parents.size
  require after.parents == before.parents.with_item_at(at, before.parents[before.parents[at]])
  claim after.root(member) == before.root(member)
  decreases member

  if member < after.parents.size and after.parents[member] < member {
    shortcut_keeps_root(before, after, at, after.parents[member])
  }
}

proof fn link_moves_root(before: Groups, after: Groups, a: Size, b: Size, member: Size) {
  require before.is_ordered(), max(a, b) < before.parents.size
  require before.root(a) == a, before.root(b) == b
  require after.parents == before.parents.with_item_at(max(a, b), min(a, b))
  claim after.root(member) == merged(before.root(member), a, b)
  decreases member

  if member < after.parents.size and after.parents[member] < member {
    link_moves_root(before, after, a, b, after.parents[member])
  }
}

// Whether the span at `index` is in the same group as each span under it, up to the one at `end`.
spec fn Groups.joins_below(self, missed: [Span], index: Int, end: Int) -> Bool {
  0 <= index < missed.size and end <= missed.size and every other in 0..end {
    if is_under(missed[other], missed[index]) { @root(other) == @root(index) }
  }
}

spec fn Groups.joins(self, missed: [Span], end: Int) -> Bool {
  every index in 0..end { @joins_below(missed, index, index) }
}

// Whether none of the first `count` spans is under the one at `index`, or under a later one.
spec fn are_passed(missed: [Span], count: Int, index: Int) -> Bool {
  0 <= index and count <= missed.size and every other in 0..count {
    every later in index..missed.size { not is_under(missed[other], missed[later]) }
  }
}

// Whether the patches hold just the spans before `end`, each in the patch of its group.
spec fn are_filed(
  patches: [Patch],
  patch_of_group: Map<Size, Size>,
  groups: Groups,
  missed: [Span],
  end: Int,
) -> Bool {
  (every index in 0..min(end, missed.size) {
    patch_of_group.get(groups.root(index)) is some(at) and at < patches.size
  })
    and every at, patch in patches {
      (every own in patch.spans { missed.has(own) }) and every index, span in missed {
        patch.spans.has(span) == (index < end and patch_of_group.get(groups.root(index)) == at)
      }
    }
}

// Whether a patch is made of whole spans, and has each span that touches one of its own.
spec fn Patch.is_closed(self, missed: [Span]) -> Bool {
  opaque
  every own in @spans {
    missed.has(own) and every span in missed {
      if is_under(own, span) or is_under(span, own) { @spans.has(span) }
    }
  }
}

proof fn filed_patches_are_closed(
  patches: [Patch],
  patch_of_group: Map<Size, Size>,
  groups: Groups,
  missed: [Span],
) {
  require are_separate(missed), groups.joins(missed, missed.size)
  require are_filed(patches, patch_of_group, groups, missed, missed.size)
  claim every patch in patches { patch.is_closed(missed) }
}

proof fn closed_patches_are_whole(patches: [Patch], missed: [Span]) {
  require are_separate(missed), have_same_cells(patches, missed)
  require every patch in patches { patch.is_closed(missed) }
  claim are_whole(patches)
}
