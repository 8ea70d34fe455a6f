# Pigeon Bloodline Race Feed

A broker that sends racing pigeons' arrivals to fanciers who subscribe by ancestry.
