// Decides which documents apply to a caller. Each `--for` gives one label, such as a district.
part proofs/callers

import ./catalog { Catalog, Folder }
import ./names { Id, Kind }
import ./nesting { chains_join }

// The folder is under the caller's label, or is general. "The caller's labels" are that one and all
// that it lies within.
pub spec fn applies(shelf: Catalog, folder: Folder, caller: Id) -> Bool {
  shelf.is_under(folder, caller) or every label: Id {
    if shelf.is_under(folder, label) { not rules_out(shelf, folder, label, caller) }
  }
}

spec fn rules_out(shelf: Catalog, folder: Folder, label: Id, caller: Id) -> Bool {
  kind = shelf.kind_of(label) else return false
  misses_kind(shelf, folder, kind, caller)
    or (is_another_part(shelf, label, caller) and not has_peer(shelf, folder, label, caller))
}

// The caller has labels of this kind, and the folder is under none of them.
spec fn misses_kind(shelf: Catalog, folder: Folder, kind: Kind, caller: Id) -> Bool {
  (any own: Id {
    shelf.nesting.is_in(caller, own) and shelf.kind_of(own) == kind
  })
    and not any own: Id {
      shelf.nesting.is_in(caller, own)
        and shelf.kind_of(own) == kind
        and shelf.is_under(folder, own)
    }
}

// The label lies within one of the caller's without being one, as a neighboring district does.
spec fn is_another_part(shelf: Catalog, label: Id, caller: Id) -> Bool {
  not shelf.nesting.is_in(caller, label) and any own: Id {
    shelf.nesting.is_in(caller, own) and shelf.nesting.is_in(label, own)
  }
}

// The folder is also under a peer of the label that's one of the caller's. So Huế doesn't keep
// Hà Nội/Huế from a caller in Hà Nội, even if both provinces lie within the country.
spec fn has_peer(shelf: Catalog, folder: Folder, label: Id, caller: Id) -> Bool {
  any own: Id {
    shelf.nesting.is_in(caller, own) and shelf.is_under(folder, own) and is_peer(shelf, label, own)
  }
}

// A label's peers are the others of its kind that it doesn't lie within.
spec fn is_peer(shelf: Catalog, label: Id, other: Id) -> Bool {
  shelf.kind_of(other) == shelf.kind_of(label) and not shelf.nesting.is_in(label, other)
}

// Returns the folders that are under all the chosen labels, and that apply to each of `callers`.
pub fn select(shelf: Catalog, chosen: [Id], callers: [Id]) -> List<Folder> {
  claim every folder in result {
    shelf.folders.has(folder) and is_wanted(shelf, folder, chosen, callers)
  }

  claim every folder in shelf.folders {
    if is_wanted(shelf, folder, chosen, callers) { result.has(folder) }
  }

  claim result.all_distinct(folder => folder.path)

  var folders = shelf.narrow(shelf.folders, chosen)
  for caller in callers { folders = keep_for(shelf, folders, caller) }
  folders
}

pub spec fn is_wanted(shelf: Catalog, folder: Folder, chosen: [Id], callers: [Id]) -> Bool {
  (every label in chosen { shelf.is_under(folder, label) })
    and every caller in callers { applies(shelf, folder, caller) }
}

fn keep_for(shelf: Catalog, folders: [Folder], caller: Id) -> List<Folder> {
  claim every folder in result { folders.has(folder) and applies(shelf, folder, caller) }
  claim every folder in folders {
    if applies(shelf, folder, caller) { result.has(folder) }
  }

  claim if folders.all_distinct(folder => folder.path) {
    result.all_distinct(folder => folder.path)
  }

  own = shelf.nesting.around([caller])
  labels = CallerLabels {
    caller,
    kinds: kinds_of(shelf, own),
    parts: shelf.nesting.inside(own.keys()),
    own,
  }

  folders.filter(folder => labels.admits(shelf, folder))
}

// What's worked out once for a caller: their labels, the kinds of those, and all that's in them.
data CallerLabels { caller: Id, own: Set<Id>, kinds: Set<Kind>, parts: Set<Id> }

spec fn CallerLabels.is_on(self, shelf: Catalog) -> Bool {
  (every label: Id { @own.has(label) == shelf.nesting.is_in(@caller, label) })
    and (every kind: Kind {
      @kinds.has(kind) == any label in @own { shelf.kind_of(label) == kind }
    })
    and every label: Id {
      @parts.has(label) == any outer in @own { shelf.nesting.is_in(label, outer) }
    }
}

fn CallerLabels.admits(self, shelf: Catalog, folder: Folder) -> Bool {
  proved require @is_on(shelf)
  claim result == applies(shelf, folder, @caller)

  over = shelf.labels_over(folder)
  if over.has(@caller) { return true }

  met = over.intersection(@own)
  met_kinds = kinds_of(shelf, met)
  proof sets_follow_rule(shelf, folder, self, met, met_kinds)
  var peers = Peers { shelf, among: met }
  for label in over {
    invariant identical(peers.shelf, shelf) and identical(peers.among, met)
    invariant every done in over {
      _rest.has(done) or not rules_out(shelf, folder, done, @caller)
    }

    kind = shelf.kind_of(label) else continue
    if @kinds.has(kind) and not met_kinds.has(kind) { return false }
    if @parts.has(label) and not @own.has(label) and not peers.exist_for(label) { return false }
  }

  true
}

// Looks for peers among some labels, and remembers which labels it has found to have one.
type Peers { shelf: read Catalog, among: read Set<Id>, found_for: Set<Id> = Set() }
  claim every label in @found_for {
    any other in @among { is_peer(@shelf, label, other) }
  }

fn Peers.exist_for(edit self, label: Id) -> Bool {
  claim result == any other in @among { is_peer(@shelf, label, other) }
  claim identical(@shelf, old @shelf) and identical(@among, old @among)

  if @found_for.has(label) { return true }
  kind = @shelf.kind_of(label)
  var outers = @shelf.nesting.around([label])
  if not @among.any(other => @shelf.kind_of(other) == kind and not outers.has(other)) {
    return false
  }

  // Its outer labels of that kind have the same peer, so a long chain is only followed once.
  proof outer_labels_keep_peers(@shelf, label)
  outers.retain(outer => @shelf.kind_of(outer) == kind)
  @found_for.add_all(outers)
  true
}

fn kinds_of(shelf: Catalog, labels: Set<Id>) -> Set<Kind> {
  claim every kind: Kind {
    result.has(kind) == any label in labels { shelf.kind_of(label) == kind }
  }

  Set.of(labels.filter_map(label => shelf.kind_of(label)))
}

// Tells whether a folder that `select` kept is general for any of `callers`.
pub fn is_general(shelf: Catalog, folder: Folder, callers: [Id]) -> Bool {
  claim result == any caller in callers { not shelf.is_under(folder, caller) }

  callers.any(caller => not shelf.labels_over(folder).has(caller))
}

// A caller is offered all that's under their label.
pub proof fn own_guidance_is_kept(shelf: Catalog, folder: Folder, caller: Id) {
  require shelf.folders.has(folder) and shelf.is_under(folder, caller)
  claim select(shelf, [], [caller]).has(folder)
}

// A caller is offered what's filed for their province `home`, whichever other provinces share it,
// and whatever those all lie within. Here, all that it's under with a kind are such provinces.
pub proof fn shared_guidance_is_kept(shelf: Catalog, folder: Folder, caller: Id, home: Id) {
  require shelf.folders.has(folder) and shelf.is_under(folder, home)
  require shelf.nesting.is_in(caller, home)
  require every label: Id {
    if shelf.is_under(folder, label) and shelf.kind_of(label) is not none and label != home {
      shelf.kind_of(label) == shelf.kind_of(home) and not shelf.nesting.is_in(label, home)
    }
  }

  claim select(shelf, [], [caller]).has(folder)
}

// A caller from the province `home` is only offered what's under any `other` province if it's also
// under a province that they're in.
pub proof fn no_other_province(
  shelf: Catalog,
  chosen: [Id],
  callers: [Id],
  caller: Id,
  home: Id,
  other: Id,
) {
  require callers.has(caller) and shelf.nesting.is_in(caller, home)
  require shelf.kind_of(home) is not none and shelf.kind_of(other) == shelf.kind_of(home)
  claim every folder in select(shelf, chosen, callers) {
    if shelf.is_under(folder, other) {
      any province: Id {
        shelf.kind_of(province) == shelf.kind_of(home)
          and shelf.is_under(folder, province)
          and shelf.nesting.is_in(caller, province)
      }
    }
  }

  prove every name: Id {
    if shelf.nesting.is_in(name, caller) { shelf.nesting.is_in(name, home) }
  } by {
    chains_join(shelf.nesting, name, caller, home)
  }
}
