// Decides which documents apply to a caller. Each `--for` gives one label, such as a district.
import ./catalog { Catalog, Folder }
import ./names { Id, Kind }
import ./nesting { chains_join }

// The folder is under the caller's label, or is general. "The caller's labels" are that one and all
// that it lies within.
pub spec fn applies(shelf: Catalog, folder: Folder, caller: Id) -> Bool {
  shelf.is_under(folder, caller) or every label: Id {
    if shelf.is_under(folder, label) { not rules_out(shelf, folder, label, caller) }
  }
}

spec fn rules_out(shelf: Catalog, folder: Folder, label: Id, caller: Id) -> Bool {
  kind = shelf.kind_of(label) else return false
  (is_another_part(shelf, label, caller) and not is_shared(shelf, folder, label, caller))
    or misses_kind(shelf, folder, kind, caller)
}

// The label lies within one of the caller's without being one, as a neighboring district does.
spec fn is_another_part(shelf: Catalog, label: Id, caller: Id) -> Bool {
  not shelf.nesting.is_in(caller, label) and any own: Id {
    shelf.nesting.is_in(caller, own) and shelf.nesting.is_in(label, own)
  }
}

// The folder is also under a caller's label of this one's kind, which this one doesn't lie within.
spec fn is_shared(shelf: Catalog, folder: Folder, label: Id, caller: Id) -> Bool {
  any own: Id {
    shelf.nesting.is_in(caller, own)
      and shelf.is_under(folder, own)
      and shelf.kind_of(own) == shelf.kind_of(label)
      and not shelf.nesting.is_in(label, own)
  }
}

// The caller has labels of this kind, and the folder is under none of them.
spec fn misses_kind(shelf: Catalog, folder: Folder, kind: Kind, caller: Id) -> Bool {
  (any own: Id {
    shelf.nesting.is_in(caller, own) and shelf.kind_of(own) == kind
  })
    and not any own: Id {
      shelf.nesting.is_in(caller, own)
        and shelf.kind_of(own) == kind
        and shelf.is_under(folder, own)
    }
}

// Returns the folders that are under all the chosen labels, and that apply to each of `callers`.
pub fn select(shelf: Catalog, chosen: [Id], callers: [Id]) -> List<Folder> {
  claim every folder in result {
    shelf.folders.has(folder) and is_wanted(shelf, folder, chosen, callers)
  }

  claim every folder in shelf.folders {
    if is_wanted(shelf, folder, chosen, callers) { result.has(folder) }
  }

  claim result.all_distinct(folder => folder.path)

  var folders = shelf.narrow(shelf.folders, chosen)
  for caller in callers { folders = keep_for(shelf, folders, caller) }
  folders
}

pub spec fn is_wanted(shelf: Catalog, folder: Folder, chosen: [Id], callers: [Id]) -> Bool {
  (every label in chosen { shelf.is_under(folder, label) })
    and every caller in callers { applies(shelf, folder, caller) }
}

fn keep_for(shelf: Catalog, folders: [Folder], caller: Id) -> List<Folder> {
  claim every folder in result { folders.has(folder) and applies(shelf, folder, caller) }
  claim every folder in folders {
    if applies(shelf, folder, caller) { result.has(folder) }
  }

  claim if folders.all_distinct(folder => folder.path) {
    result.all_distinct(folder => folder.path)
  }

  own = shelf.nesting.around([caller])
  labels = CallerLabels {
    caller,
    kinds: kinds_of(shelf, own),
    parts: shelf.nesting.inside(own.keys()),
    own,
  }

  prove labels.is_on(shelf)
  folders.filter(folder => labels.admits(shelf, folder))
}

// What's worked out once for a caller: their labels, the kinds of those, and all that's in them.
data CallerLabels { caller: Id, own: Set<Id>, kinds: Set<Kind>, parts: Set<Id> }

spec fn CallerLabels.is_on(self, shelf: Catalog) -> Bool {
  (every label: Id { @own.has(label) == shelf.nesting.is_in(@caller, label) })
    and (every kind: Kind {
      @kinds.has(kind) == any label in @own { shelf.kind_of(label) == kind }
    })
    and every label: Id {
      @parts.has(label) == any outer in @own { shelf.nesting.is_in(label, outer) }
    }
}

fn CallerLabels.admits(self, shelf: Catalog, folder: Folder) -> Bool {
  claim if @is_on(shelf) { result == applies(shelf, folder, @caller) }

  over = shelf.labels_over(folder)
  met = over.intersection(@own)
  met_kinds = kinds_of(shelf, met)
  prove if @is_on(shelf) {
    every label: Id {
      is_another_part(shelf, label, @caller) == (@parts.has(label) and not @own.has(label))
    }
  }

  prove if @is_on(shelf) {
    every kind: Kind {
      misses_kind(shelf, folder, kind, @caller) == (@kinds.has(kind) and not met_kinds.has(kind))
    }
  }

  prove if @is_on(shelf) {
    every label: Id {
      is_shared(shelf, folder, label, @caller) == has_peer(shelf, label, met)
    }
  }

  if over.has(@caller) { return true }
  var cleared = Set<Id>()
  for label in over {
    invariant every done in cleared { has_peer(shelf, done, met) }
    invariant every done in over {
      if @is_on(shelf) and not _rest.has(done) { not rules_out(shelf, folder, done, @caller) }
    }

    kind = shelf.kind_of(label) else continue
    if @kinds.has(kind) and not met_kinds.has(kind) { return false }
    if @parts.has(label) and not @own.has(label) and not cleared.has(label) {
      cleared.add_all(with_peer(shelf, label, met) else return false)
    }
  }

  true
}

// One of `own` is of this label's kind, and the label doesn't lie within it.
spec fn has_peer(shelf: Catalog, label: Id, own: Set<Id>) -> Bool {
  any peer: Id {
    own.has(peer)
      and shelf.kind_of(peer) == shelf.kind_of(label)
      and not shelf.nesting.is_in(label, peer)
  }
}

// If the label has a peer, returns it and its outer labels of that kind. They have one too, so a
// long chain needn't be followed again from each of them.
fn with_peer(shelf: Catalog, label: Id, own: Set<Id>) -> Set<Id>? {
  claim (result is not none) == has_peer(shelf, label, own)
  claim if result is some(found) {
    found.has(label) and every each in found { has_peer(shelf, each, own) }
  }

  kind = shelf.kind_of(label)
  var outers = shelf.nesting.around([label])
  if not own.any(peer => shelf.kind_of(peer) == kind and not outers.has(peer)) { return none }
  prove every outer in outers {
    every peer: Id {
      if shelf.nesting.is_in(outer, peer) { shelf.nesting.is_in(label, peer) }
    }
  } by {
    chains_join(shelf.nesting, label, outer, peer)
  }

  outers.retain(outer => shelf.kind_of(outer) == kind)
  outers
}

fn kinds_of(shelf: Catalog, labels: Set<Id>) -> Set<Kind> {
  claim every kind: Kind {
    result.has(kind) == any label in labels { shelf.kind_of(label) == kind }
  }

  Set.of(labels.filter_map(label => shelf.kind_of(label)))
}

// Tells whether a folder that `select` kept is general for any of `callers`.
pub fn is_general(shelf: Catalog, folder: Folder, callers: [Id]) -> Bool {
  claim result == any caller in callers { not shelf.is_under(folder, caller) }

  callers.any(caller => not shelf.labels_over(folder).has(caller))
}

// A caller is offered all that's under their label.
pub proof fn own_guidance_is_kept(shelf: Catalog, folder: Folder, caller: Id) {
  require shelf.folders.has(folder) and shelf.is_under(folder, caller)
  claim select(shelf, [], [caller]).has(folder)
}

// A caller is offered what's filed for their province `home`, whichever other provinces share it,
// and whatever those all lie within. Here, all that it's under with a kind are such provinces.
pub proof fn shared_guidance_is_kept(shelf: Catalog, folder: Folder, caller: Id, home: Id) {
  require shelf.folders.has(folder) and shelf.is_under(folder, home)
  require shelf.nesting.is_in(caller, home)
  require every label: Id {
    if shelf.is_under(folder, label) and shelf.kind_of(label) is not none and label != home {
      shelf.kind_of(label) == shelf.kind_of(home) and not shelf.nesting.is_in(label, home)
    }
  }

  claim select(shelf, [], [caller]).has(folder)
}

// A caller from the province `home` is only offered what's under any `other` province if it's also
// under a province that they're in.
pub proof fn no_other_province(
  shelf: Catalog,
  chosen: [Id],
  callers: [Id],
  caller: Id,
  home: Id,
  other: Id,
) {
  require callers.has(caller) and shelf.nesting.is_in(caller, home)
  require shelf.kind_of(home) is not none and shelf.kind_of(other) == shelf.kind_of(home)
  claim every folder in select(shelf, chosen, callers) {
    if shelf.is_under(folder, other) {
      any province: Id {
        shelf.kind_of(province) == shelf.kind_of(home)
          and shelf.is_under(folder, province)
          and shelf.nesting.is_in(caller, province)
      }
    }
  }

  prove every name: Id {
    if shelf.nesting.is_in(name, caller) { shelf.nesting.is_in(name, home) }
  } by {
    chains_join(shelf.nesting, name, caller, home)
  }
}
