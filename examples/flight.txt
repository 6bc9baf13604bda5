aircraft NB-180

load 42600 at 18850  # the aircraft and its crew
load 1200 in cabin 1
load 1250 in cabin 3
load 1260 in cabin 6
load 1180 in cabin 9
load 1260 in cabin 12
load 1800 in hold fwd
load 2400 in hold aft
check zero-fuel

load 12000 in fuel wings
check takeoff

end
