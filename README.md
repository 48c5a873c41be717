# cluster-routes
Builds deadlock-free forwarding tables for a damaged cluster interconnect.

## The wiring

    switch left                    # Declare a switch before you plug anything into it.
    switch right
    host ann left:1                # A host has one cable, here to port 1 of left.
    host bob right:1
    host cy right:2 failed
    cable left:3 right:3           # A cable works in both directions.
    cable left:4 right:4 failed
