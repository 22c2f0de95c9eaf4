// How the guitar is set up.
import ./necks { Neck }

pub live copedent = Neck.e9.standard_copedent()
