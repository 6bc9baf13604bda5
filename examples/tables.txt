# A made-up airliner. Don't fly with these numbers.
aircraft NB-180

table cabin tolerance 5
  #        row  mm
  position 1    8150
  position 2    10080.4
  position 3    12010.8
  position 4    13941.2
  position 5    15871.6
  position 6    17802
  position 7    19732.4
  position 8    21662.8
  position 9    23593.2
  position 10   25523.6
  position 11   27454
  position 12   29384.4

table hold tolerance 5
  position fwd   10650
  position aft   24380
  position bulk  28910

table fuel tolerance 0.5
  position center  17350
  position wings   18720

end
