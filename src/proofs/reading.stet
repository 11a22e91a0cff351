// How a place's slots and picks stand for its path and its matches.
part of reading

proof fn path_has_named_ancestors(tree: Tree, evidence: Evidence, path: [Id]) {
  require tree.is_path(path)
  claim path[..path.size - 1].filter(id => evidence.list_for(id) is not none).reversed()
    == named_ancestors(tree, evidence, path[path.size - 1])
  decreases path.size

  if path.size > 1 {
    path_has_named_ancestors(tree, evidence, path[..path.size - 1])
  }
}

// The first pick that's a whole name is the deepest match that's one.
proof fn first_whole_pick_is_deepest(matches: [Match], picks: [Pick], owners: [Id]) {
  require reports(matches, picks, owners), goes_downward(matches)
  require every pick in picks { pick.slot != number_slot or pick.span.firmness == :unnamed }
  claim if picks.first_where(pick => pick.span.firmness.is_at_least(:whole)) is some(first) {
    owners.get(first.slot) is some(id) and is_last_in_full(id, matches)
  } else {
    every each in matches { each.kind != :whole_name }
  }
}
