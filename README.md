# fathom
An emulator, as a Stet package, for a processor whose operands are array descriptors.
