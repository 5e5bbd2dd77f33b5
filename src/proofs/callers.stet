// Why the sets that are worked out for a caller and a folder answer the rule's questions.
part of callers

// `met` is the caller's labels that the folder is under, and `met_kinds` is their kinds.
proof fn sets_follow_rule(
  shelf: Catalog,
  folder: Folder,
  labels: CallerLabels,
  met: Set<Id>,
  met_kinds: Set<Kind>,
) {
  require labels.is_on(shelf)
  require every label: Id {
    met.has(label) == (labels.own.has(label) and shelf.is_under(folder, label))
  }

  require every kind: Kind {
    met_kinds.has(kind) == any label in met { shelf.kind_of(label) == kind }
  }

  claim every kind: Kind {
    misses_kind(shelf, folder, kind, labels.caller)
      == (labels.kinds.has(kind) and not met_kinds.has(kind))
  }

  claim every label: Id {
    is_another_part(shelf, label, labels.caller)
      == (labels.parts.has(label) and not labels.own.has(label))
  }

  claim every label: Id {
    has_peer(shelf, folder, label, labels.caller)
      == any other in met { is_peer(shelf, label, other) }
  }
}

proof fn outer_labels_keep_peers(shelf: Catalog, label: Id) {
  claim every outer: Id {
    every other: Id {
      if shelf.nesting.is_in(label, outer)
          and shelf.kind_of(outer) == shelf.kind_of(label)
          and is_peer(shelf, label, other) {
        is_peer(shelf, outer, other)
      }
    }
  } by {
    chains_join(shelf.nesting, label, outer, other)
  }
}
