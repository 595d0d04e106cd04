// What a list is asked to pack. By default that's all that the scheme allows.

// An interim list has just the ready cartons of the order's plan.
pub data Scope { is_interim: Bool = false }
