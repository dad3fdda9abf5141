// Context-tree weighting: predicts each bin by averaging over every way to cut the history short.
//
// The node at level n stands for what the last n bins held. The bins before the first are silent.
//
// The tree has two forms, which predict alike: the plain tree in src/plain_tree.stet, and the quick
// tree in src/quick_tree.stet. src/predictor.stet chooses between them. Both keep to these limits.

// The history fits in one word.
pub const max_depth = 64

// At 32 bytes each, these take 64 MiB. The predictions depend on this, so it's part of the format.
pub const max_nodes = 1 << 21

pub type Depth = Int where 0 <= it <= max_depth
pub type Capacity = Int where 1 <= it <= max_nodes
