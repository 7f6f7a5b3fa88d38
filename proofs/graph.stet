// What's true of a graph between calls, and partway through a collection.
part of graph

pub spec fn Graph.is_valid(self) -> Bool {
  @is_well_formed() and if @is_settled { @has_no_garbage() }
}

spec fn Graph.is_well_formed(self) -> Bool {
  @has_layout()
    and @has_ages()
    and @remembers_young_targets()
    and @unscanned.is_empty()
    and every object in @objects {
      if object.is_in_use and object.age is :old { object.is_marked }
    }
}

spec fn Graph.has_layout(self) -> Bool {
  @has_indexes()
    and @has_order()
    and @has_runs()
    and @has_links()
    and @has_no_dangling_link()
    and @remembers_only_old_owners()
}

// Object 0 is nothing, only objects in use are held, and no index can be given out twice.
spec fn Graph.has_indexes(self) -> Bool {
  1 <= @objects.size <= max_objects + 1
    and @nodes.size == @objects.size
    and not @objects[0].is_in_use
    and @objects[0].is_marked
    and @objects[0].age is :old
    and (every index, object in @objects {
      @nodes[index].is_held == (object.holds > 0)
        and if object.is_in_use {
          @nodes[index].targets.size == object.link_count
        } else {
          object.holds == 0
        }
    })
    and (every index in @vacant { 0 < index < @objects.size and not @objects[index].is_in_use })
    and every i in 0..@vacant.size {
      every j in 0..i { @vacant[i] != @vacant[j] }
    }
}

// The order has each object in use, once, and nothing else.
spec fn Graph.has_order(self) -> Bool {
  (every rank, index in @order { @is_in_use(index) and @objects[index].rank == rank })
    and every index, object in @objects {
      if object.is_in_use {
        0 <= object.rank < @order.size and @order[object.rank] == index
      }
    }
}

spec fn Object.links_end(self) -> Int { @first_link + @link_count }

// The runs of links don't overlap, and no object comes after a younger one.
spec fn Graph.has_runs(self) -> Bool {
  @links.size <= max_links and every i, a in @objects {
    if a.is_in_use {
      a.links_end() <= @links.size and every j, b in @objects {
        if b.is_in_use and i != j and a.rank <= b.rank { comes_before(a, b) }
      }
    }
  }
}

spec fn comes_before(a: Object, b: Object) -> Bool {
  a.rank < b.rank and a.links_end() <= b.first_link and Int(a.age) >= Int(b.age)
}

// The old objects and their links are the ones before old_count and old_link_count.
spec fn Graph.has_ages(self) -> Bool {
  @old_count <= @order.size and @old_link_count <= @links.size and every object in @objects {
    if object.is_in_use {
      if object.age is :old {
        object.rank < @old_count and object.links_end() <= @old_link_count
      } else {
        object.rank >= @old_count and object.first_link >= @old_link_count
      }
    }
  }
}

// The stored links are the ones that the caller made, and their top bits tell the truth.
spec fn Graph.has_links(self) -> Bool {
  @nodes.size == @objects.size and every index, object in @objects {
    if object.is_in_use {
      object.links_end() <= @links.size and every slot, target in @nodes[index].targets {
        object.first_link + slot < @links.size
          and is_link(@links[object.first_link + slot], target, is_listed(@remembered, index, slot))
      }
    }
  }
}

spec fn is_link(link: u32, target: Int, is_listed: Bool) -> Bool {
  0 <= target <= max_objects and (link == target or (link == target + remembered_bit and is_listed))
}

spec fn is_listed(remembered: [LinkSlot], owner: Int, slot: Int) -> Bool {
  any place in remembered { place.owner == owner and place.slot == slot }
}

spec fn Graph.has_no_dangling_link(self) -> Bool {
  every index, node in @nodes {
    if @is_in_use(index) {
      every target in node.targets { target == nothing or @is_in_use(target) }
    }
  }
}

spec fn Graph.remembers_only_old_owners(self) -> Bool {
  every place in @remembered {
    @is_in_use(place.owner)
      and @objects[place.owner].age is :old
      and place.slot < @objects[place.owner].link_count
  }
}

spec fn Graph.age(self, index: Int) -> Age {
  if 0 <= index < @objects.size { @objects[index].age } else { :old }
}

spec fn Graph.remembers_young_targets(self) -> Bool {
  every index, node in @nodes {
    if @is_in_use(index) and @age(index) is :old {
      every slot, target in node.targets {
        @age(target) is :old or is_listed(@remembered, index, slot)
      }
    }
  }
}

spec fn with_hold(nodes: [Node], index: Int, is_held: Bool) -> [Node] {
  if not (0 <= index < nodes.size) { return nodes }
  nodes.with_item_at(index, Node { ..nodes[index], is_held })
}

spec fn with_link(nodes: [Node], index: Int, slot: Int, target: Int) -> [Node] {
  if not (0 <= index < nodes.size and 0 <= slot < nodes[index].targets.size) { return nodes }
  nodes.with_item_at(index, Node {
    ..nodes[index],
    targets: nodes[index].targets.with_item_at(slot, target),
  })
}

proof fn reachable_is_in_use(graph: Graph) {
  require graph.has_indexes() and graph.has_no_dangling_link()
  claim every index: Int {
    if reach.is_reachable(graph.nodes, index) { graph.is_in_use(index) }
  } by {
    reach.closed_has_reachable(graph.nodes, graph.objects.map(object => object.is_in_use), index)
  }
}

// Marking

spec fn Graph.is_marked(self, index: Int) -> Bool {
  0 <= index < @objects.size and @objects[index].is_marked
}

spec fn Graph.target(self, place: LinkSlot) -> Int {
  if place.owner < @nodes.size and place.slot < @nodes[place.owner].targets.size {
    @nodes[place.owner].targets[place.slot]
  } else {
    nothing
  }
}

spec fn only_marks_differ(before: [Object], after: [Object]) -> Bool {
  after.size == before.size and every index, object in after {
    identical(object, Object { ..before[index], is_marked: object.is_marked })
  }
}

proof fn same_view_counts(before: Graph, after: Graph) {
  require only_marks_differ(before.objects, after.objects)
  claim after.has_same_views(before)
}

spec fn marks_only_grew(before: [Object], after: [Object]) -> Bool {
  only_marks_differ(before, after) and every index, object in before {
    if object.is_marked { after[index].is_marked }
  }
}

spec fn Graph.is_marking(self) -> Bool { @has_layout() and @will_scan_only_marked() }

spec fn Graph.will_scan_only_marked(self) -> Bool {
  every index in @unscanned { @is_in_use(index) and @is_marked(index) }
}

// Its links have been followed, or will be.
spec fn Graph.is_traced(self, index: Int) -> Bool {
  (any waiting in @unscanned { waiting == index })
    or (0 <= index < @nodes.size and every target in @nodes[index].targets { @is_marked(target) })
}

spec fn Graph.is_all_traced(self) -> Bool {
  every index, object in @objects {
    if object.is_in_use and object.is_marked { @is_traced(index) }
  }
}

// Each object that has been marked since is waiting to be scanned, if it has any links.
spec fn Graph.has_marked_more(self, before: Graph) -> Bool {
  marks_only_grew(before.objects, @objects)
    and before.unscanned.is_prefix_of(@unscanned)
    and every index, object in @objects {
      if object.is_marked and not before.objects[index].is_marked and object.link_count > 0 {
        any waiting in @unscanned { waiting == index }
      }
    }
}

spec fn Graph.marks_only_reachable(self) -> Bool {
  every index, object in @objects {
    if object.is_in_use and object.is_marked { reach.is_reachable(@nodes, index) }
  }
}

// Sweeping

spec fn Graph.stays_remembered(self, place: LinkSlot) -> Bool {
  @is_marked(place.owner) and @age(@target(place)) is :new
}

// Every link from a marked old object to one that was new before the sweep is listed.
spec fn Graph.remembers_new_targets(self, before: [Object]) -> Bool {
  every index, node in @nodes {
    if @is_in_use(index) and @is_marked(index) and @age(index) is :old {
      every slot, target in node.targets {
        if 0 <= target < before.size and before[target].age is :new {
          is_listed(@remembered, index, slot)
        }
      }
    }
  }
}

// The list has gained only links of this owner.
spec fn only_adds(before: [LinkSlot], after: [LinkSlot], objects: [Object], owner: Int) -> Bool {
  before.is_prefix_of(after) and 0 <= owner < objects.size and every at in before.size..after.size {
    after[at].owner == owner and after[at].slot < objects[owner].link_count
  }
}

spec fn Graph.is_ready_to_sweep(self) -> Bool {
  @has_layout()
    and @unscanned.is_empty()
    and @is_all_traced()
    and @remembers_new_targets(@objects)
    and (every place in @remembered { @is_marked(place.owner) })
    and @old_count <= @order.size
    and @old_link_count <= @links.size
    and every object in @objects {
      (if object.holds > 0 { object.is_marked })
        and if object.is_in_use {
          if object.rank < @old_count {
            object.age is :old and object.is_marked and object.links_end() <= @old_link_count
          } else {
            object.first_link >= @old_link_count
          }
        }
    }
}

// What the sweep does to one object.
spec fn is_swept(before: Object, after: Object) -> Bool {
  after.is_in_use == (before.is_in_use and before.is_marked)
    and after.is_marked == before.is_marked
    and after.holds == before.holds
    and after.resource == before.resource
    and if after.is_in_use {
      after.generation == before.generation
        and after.age == if before.age is :new { :survivor } else { :old }
    }
}

spec fn Graph.has_swept_objects(self, before: Graph, at: Int) -> Bool {
  @objects.size == before.objects.size and every index, was in before.objects {
    if was.is_in_use and was.rank < at {
      is_swept(was, @objects[index])
    } else {
      identical(was, @objects[index])
    }
  }
}

// The first kept items of order are the objects that have been kept so far.
spec fn Graph.has_swept_order(self, before: Graph, at: Int, kept: Int) -> Bool {
  @old_count <= kept <= at <= @order.size
    and @order.size == before.order.size
    and @objects.size == before.objects.size
    and (every rank in at..@order.size { @order[rank] == before.order[rank] })
    and (every rank in 0..kept {
      @is_in_use(@order[rank]) and @objects[@order[rank]].rank == rank
    })
    and every index, object in @objects {
      if object.is_in_use and before.objects[index].rank < at {
        0 <= object.rank < kept
          and @order[object.rank] == index
          and (object.age is :old) == (object.rank < @old_count)
      }
    }
}

// Their links are the ones before links_end.
spec fn Graph.has_swept_links(self, before: Graph, at: Int, links_end: Int) -> Bool {
  @old_link_count <= links_end <= @links.size
    and @objects.size == before.objects.size
    and every index, object in @objects {
      if object.is_in_use {
        if before.objects[index].rank >= at {
          object.first_link >= links_end
        } else if object.age is :old {
          object.links_end() <= @old_link_count
        } else {
          object.first_link >= @old_link_count and object.links_end() <= links_end
        }
      }
    }
}
