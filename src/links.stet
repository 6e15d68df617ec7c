// What holds a photograph's copies together. Marking two that are already copies adds no link, so
// the links form a tree, and taking one away leaves two sides.
part of album

// If `is_mark`, the organizer marked `upload` as a copy of `other`, and can take that back.
pub data Link { upload: Text, other: Text, is_mark: Bool }

fn Link.names(self, id: Str) -> Bool { @upload == id or @other == id }

// Copies that were joined before marks were saved have no links. Each is linked with the first.
fn Photograph.all_links(self) -> List<Link> {
  if not @links.is_empty() { return @links }
  [first, ..] = @copies else return []
  @copies[1..].map(it => Link { upload: it.id, other: first.id, is_mark: false })
}

// Takes in another photograph's copies, and remembers the rest of it in case `mark` is taken back.
fn Photograph.join(edit self, merged: Photograph, take mark: Link) {
  claim every sent: Upload {
    @copies.has(sent) == ((old @copies).has(sent) or merged.copies.has(sent))
  }

  claim every link: Link {
    if (old self).stands(link) or merged.stands(link) { @stands(link) }
  }

  @links = @all_links() + merged.all_links() + [mark]
  @copies.extend(merged.copies)
  for id, earlier in merged.joined { @joined[id] = earlier }
  @joined[merged.copies[0].id] = BeforeJoining { details: merged.details, arrival: merged.arrival }
}

// This upload, and those that are linked with it, directly or through others.
fn linked_with(id: Text, links: [Link]) -> Set<Text> {
  claim every link in links { result.has(link.upload) == result.has(link.other) }

  var neighbors = Map<Text, List<Text>>()
  for at, link in links {
    invariant every done in links[..at] {
      neighbors.get(done.upload)?.has(done.other) == true
        and neighbors.get(done.other)?.has(done.upload) == true
    }

    neighbors.get_or_insert(link.upload, []).push(link.other)
    neighbors.get_or_insert(link.other, []).push(link.upload)
  }

  graph.reachable([id], from => neighbors.get(from) else [])
}

// Takes an upload out, and keeps the rest together. The copy that it was first linked with takes
// its place in the other links, but doesn't inherit its marks.
fn bypass(edit links: List<Link>, id: Str) {
  claim every link in old links { link.names(id) or links.has(link) }

  first = links.remove(links.find_where(it => it.names(id)) else return)
  heir = if first.upload == id { first.other } else { first.upload }
  for edit link in links {
    if link.upload == id {
      link = Link { upload: heir, other: link.other, is_mark: false }
    }

    if link.other == id { link.other = heir }
  }
}

// Divides the photograph at the upload's latest mark, or takes the upload out if it has none. The
// side with the first copy comes first.
fn Photograph.split(self, id: Str) -> (Photograph, Photograph) {
  claim result.0.details == @details
  claim every sent: Upload {
    @copies.has(sent) == (result.0.copies.has(sent) or result.1.copies.has(sent))
  }

  claim every sent in result.0.copies { @copies.has(sent) }
  claim every sent in result.1.copies { @copies.has(sent) }
  claim every one in result.0.copies { result.1.copies.all(other => other.id != one.id) }
  claim every link: Link {
    is_ended = if @latest_mark(id) is some(mark) { link == mark } else { link.names(id) }
    if @stands(link) and not is_ended { result.0.stands(link) or result.1.stands(link) }
  }

  claim if @latest_mark(id) is none {
    result.0.copies.all(it => it.id == id) or result.1.copies.all(it => it.id == id)
  }

  var links = @all_links()
  side = if links.find_last_where(it => it.is_mark and it.upload == id) is some(latest) {
    _ = links.remove(latest)
    prove every link in @links { @latest_mark(id) == link or links.has(link) }
    linked_with(id, links)
  } else {
    bypass(edit links, id)
    prove @latest_mark(id) is none
    Set.of([copy id])
  }

  prove every link in @links {
    is_ended = if @latest_mark(id) is some(mark) { link == mark } else { link.names(id) }
    is_ended or (links.has(link) and side.has(link.upload) == side.has(link.other))
  }

  has_first = side.has(@copies[0].id)
  (
    @portion(links, sent => side.has(sent) == has_first),
    @portion(links, sent => side.has(sent) != has_first),
  )
}

// The photograph with just some of its copies, and those of `links` that join them.
fn Photograph.portion(self, links: [Link], is_kept: fn(Text) -> Bool) -> Photograph {
  Photograph {
    ..self,
    copies: @copies.filter(it => is_kept(it.id)),
    links: links.filter(it => is_kept(it.upload)),
    joined: @joined.filter((id, _) => is_kept(id)),
  }
}

// ## What the claims mean

// The link is saved, and both of its uploads are copies of this photograph.
spec fn Photograph.stands(self, link: Link) -> Bool {
  @links.has(link)
    and @copies.any(it => it.id == link.upload)
    and @copies.any(it => it.id == link.other)
}

spec fn Album.stands(self, link: Link) -> Bool {
  any photograph in @photographs { photograph.stands(link) }
}

spec fn Photograph.latest_mark(self, id: Str) -> Link? {
  @links.last_where(it => it.is_mark and it.upload == id)
}

spec fn Album.latest_mark(self, id: Str) -> Link? {
  (try @photographs.first_where(it => it.copies.any(sent => sent.id == id))).latest_mark(id)
}

// The links that don't name this upload still stand.
spec fn keeps_other_links(was: Album, now: Album, id: Str) -> Bool {
  every link: Link {
    if link.upload != id and link.other != id and was.stands(link) { now.stands(link) }
  }
}
