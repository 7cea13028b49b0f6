# Three customers leave the old machine in Dublin, over a poor network.

network delay=5s lose=10% repeat=2%

name-server ns1.reseller.example lag=1m
name-server ns2.reseller.example lag=20m
name-server ns.registrar.example lag=4h

# The bakery has an address of its own, on our name servers.
address obriens-bakery.example lifetime=1d on=ns1.reseller.example,ns2.reseller.example
alias www.obriens-bakery.example to=obriens-bakery.example lifetime=1d on=ns1.reseller.example
site obriens-bakery web=www.obriens-bakery.example mail=obriens-bakery.example move=2d copy=20m

# The other two share an address, and keep their names at a registrar.
address shared.reseller.example lifetime=6h on=ns1.reseller.example,ns2.reseller.example
alias www.kilbrack-gaa.example to=shared.reseller.example lifetime=1w on=ns.registrar.example
site kilbrack-gaa web=www.kilbrack-gaa.example move=1d

flat-alias dingle-ferries.example to=shared.reseller.example lifetime=12h short=1h on=ns.registrar.example
address mail.dingle-ferries.example lifetime=3d on=ns.registrar.example
site dingle-ferries web=dingle-ferries.example mail=mail.dingle-ferries.example move=1d2h copy=1h

crash ns.registrar.example at=3h for=10m     # Loses the updates that it was sitting on.
crash old-machine at=1d2h30m for=15m         # Halfway through the ferries' copy.
cut ns2.reseller.example at=1d20h for=12h    # Keeps giving the bakery's old address.
