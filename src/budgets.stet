// Says which networks have a budget, and how large it is.
import addr { Addr }
import ./spending { Budget }

pub data Budgets { everywhere: Budget? = none }

// Returns none if the network has no budget.
pub fn Budgets.for_network(self, _network: Addr) -> Budget? { @everywhere }

pub fn Budgets.is_any_set(self) -> Bool { @everywhere is not none }
