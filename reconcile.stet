// Lets two stations find out how their inventories differ, over a link where every byte counts.

pub module

import ./core/difference
import ./core/inventory

pub type Inventory<n> = inventory.Inventory<n>
pub type Difference<n> = difference.Difference<n>
