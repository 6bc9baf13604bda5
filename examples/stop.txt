aircraft NB-180

load 42600 at 18850  # the aircraft and its crew
load 1260 in cabin 9
load 1800 in hold fwd
fuel 12000 in wings
burn 4500 from wings within takeoff

# At the stop, the passengers leave with some of the cargo, and a raft is taken out.
unload 1260 in cabin 9
unload 1100 in hold fwd
unload 45 at 8900
load 840 in cabin 6
check takeoff

burn 5000 from wings within takeoff

end
