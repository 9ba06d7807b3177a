// The whole forest as one value, for proofs.
import ./differences { MarkerId }
import ./nodes { Group, Node }

pub spec data Shape { nodes: SpecMap<MarkerId, Node> }

pub spec fn Shape.empty() -> Shape { Shape { nodes: SpecMap<MarkerId, Node>() } }

// A marker that was never written is in a group of its own, as `nodes.add` makes it.
pub spec fn Shape.node(self, marker: MarkerId) -> Node { @nodes.get(marker) else :root(Group {}) }

pub spec fn Shape.with_node(self, marker: MarkerId, node: Node) -> Shape {
  Shape { nodes: @nodes.with_entry(marker, node) }
}
