aircraft NB-180

load 42600 at 18850  # the aircraft and its crew
load 1260 in cabin 9
load 1800 in hold fwd
check zero-fuel

fuel 12000 in wings
fuel 2000 in center
check takeoff

burn 2000 from center within takeoff
burn 9500 from wings within takeoff

end
