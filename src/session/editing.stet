// Changes to one part or link of one list.
part of session

pub type Edit =
  | set_part(part: Text, Quantity)
  | remove_part(part: Text)
  | add_subassembly(child: Text, Quantity)  // Creates an empty list, and follows it.
  | set_link(child: Text, Link)
  | remove_link(child: Text)
  | pin(child: Text, revision: Stamp?)  // With none, it's the revision that the session sees.
  | unpin(child: Text)

// Whether `after` is `before` with this edit. Which revision a default pin takes is only tested.
spec fn Edit.turns(self, before: PartsList, after: PartsList) -> Bool {
  keeps_parts = every name: Text {
    (self is :set_part(part, _) | :remove_part(part) and name == part)
      or after.parts.get(name) == before.parts.get(name)
  }

  keeps_links = every name: Text {
    @child() == name or after.links.get(name) == before.links.get(name)
  }

  keeps_parts and keeps_links and match self {
    :set_part(part, quantity) => after.parts.get(part) == quantity
    :remove_part(part) => not after.parts.has(part)
    :add_subassembly(child, quantity) => after.links.get(child) == Link { quantity }
    :set_link(child, link) => after.links.get(child) == link
    :remove_link(child) => not after.links.has(child)
    :pin(child, revision) => {
      after.links.get(child) is some(link)
        and link.quantity == before.links.get(child)?.quantity
        and link.pin is some(pin)
        and pin == (revision else pin)
    }
    :unpin(child) => {
      before.links.get(child) is some(link) and after.links.get(child) == Link { ..link, pin: none }
    }
  }
}

spec fn Edit.child(self) -> Text? {
  match self {
    :set_part(_, _) | :remove_part(_) => none
    :add_subassembly(child, _) | :set_link(child, _) | :pin(child, _) => child
    :remove_link(child) | :unpin(child) => child
  }
}

pub fn Session.apply(edit self, catalog: Catalog, list: Str, change: Edit) {
  // Only setting a part stops it from counting as replaced, and no edit changes the ties.
  claim identical(@replaced.ties, old @replaced.ties)
  claim every name: Text {
    @replaced.parts.has(name)
      == ((old @replaced).parts.has(name)
        and not (succeeds and change is :set_part(part, _) and part == name))
  }

  // It drafts no list but the one that's named, and a new subassembly.
  claim every name: Text {
    name == list
      or (change is :add_subassembly(child, _) and name == child)
      or identical(@drafts.get(name), (old @drafts).get(name))
  }

  // Of that list, it changes just the one part or link.
  claim if succeeds and (old self).sees(catalog, list) is some(before) {
    @drafts.get(list) is some(after) and change.turns(before, after)
  }

  if not @editable.has(list) { fail EditError.not_beneath(list, @board) }

  match change {
    :set_part(part, quantity) => {
      @draft(catalog, list).parts[part] = quantity
      @replaced.put_back(part)
    }
    :remove_part(part) => {
      _ = @draft(catalog, list).parts.swap_remove(part) else fail EditError.no_part(list, part)
    }
    :add_subassembly(child, quantity) => {
      @add_list(catalog, child)
      @set_link(catalog, list, child, Link { quantity })
    }
    :set_link(child, link) => @set_link(catalog, list, child, link)
    :remove_link(child) => {
      _ = @draft(catalog, list).links.swap_remove(child) else fail EditError.no_link(list, child)
    }
    :pin(child, revision) => {
      link = @link(catalog, list, child)
      seen = catalog.revisions.as_of(child, @opened_at)
      pin = revision else link.pin else seen else fail EditError.nothing_to_pin(child)
      @set_link(catalog, list, child, Link { ..link, pin })
    }
    :unpin(child) => {
      link = @link(catalog, list, child)
      @set_link(catalog, list, child, Link { ..link, pin: none })
    }
  }
}

fn Session.link(self, catalog: Catalog, list: Str, child: Str) -> Link {
  contents = @drafts.get(list) else committed(catalog, list, @opened_at)
  contents.links.get(child) else fail EditError.no_link(list, child)
}

fn Session.set_link(edit self, catalog: Catalog, list: Str, child: Str, link: Link) {
  if link.pin is some(revision) {
    if revision > @opened_at { fail EditError.too_new(child, revision) }
    if not catalog.revisions.has(child, revision) { fail Flaw.no_revision(child, revision) }
  } else {
    @reach(catalog, child)
  }

  @draft(catalog, list).links[child] = link
}
