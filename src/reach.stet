// Follows links from some records to all that they lead to, in circles too.
import ./content { LiveId }

// The targets of each record's links.
pub type Links = Map<LiveId, List<LiveId>>

pub spec fn leads(links: Links, source: LiveId, target: LiveId) -> Bool {
  links.get(source) is some(targets) and targets.has(target)
}

// Each id is a root, or an earlier one links to it. So a circle can't vouch for itself.
spec fn is_grounded(ids: [LiveId], roots: [LiveId], links: Links) -> Bool {
  every i in 0..ids.size {
    roots.has(ids[i]) or any j in 0..i { leads(links, ids[j], ids[i]) }
  }
}

// The set has each root, and no link leads out of it.
pub spec fn is_closed(ids: Set<LiveId>, roots: [LiveId], links: Links) -> Bool {
  (every root in roots { ids.has(root) }) and every source: LiveId, target: LiveId {
    if ids.has(source) and leads(links, source, target) { ids.has(target) }
  }
}

pub fn reachable(roots: [LiveId], links: Links) -> List<LiveId> {
  claim every root in roots { result.has(root) }
  claim every id in result, target: LiveId {
    if leads(links, id, target) { result.has(target) }
  }

  claim is_grounded(result, roots, links)
  claim every ids: Set<LiveId> {
    if is_closed(ids, roots, links) {
      every id in result { ids.has(id) }
    }
  }

  var found: List<LiveId> = copy roots, seen = Set.of(roots), done = 0
  while done < found.size {
    invariant 0 <= done <= found.size and is_grounded(found, roots, links)
    invariant every id: LiveId { seen.has(id) == found.has(id) }
    invariant every root in roots { seen.has(root) }
    invariant every i in 0..done, target: LiveId {
      if leads(links, found[i], target) { seen.has(target) }
    }

    if links.get(found[done]) is some(targets) {
      spec earlier = found
      for at, target in targets {
        invariant every i in 0..at { seen.has(targets[i]) }
        invariant every id in earlier { seen.has(id) }
        invariant found.size >= earlier.size
          and every i in 0..earlier.size { found[i] == earlier[i] }

        if not seen.has(target) {
          seen.add(target)
          found.push(target)
        }
      }
    }

    done += 1
  }

  found
}
