# Matched capacitor binning

An HTTP service that pairs measured capacitors for state-variable filter stages. See SPEC.md.
