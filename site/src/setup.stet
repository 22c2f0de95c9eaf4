// How the guitar is set up.
import ./necks { Neck }

pub live neck = Neck.e9
pub live copedent = @neck.standard_copedent()
