# A made-up airliner. Don't fly with these numbers.
aircraft NB-180

envelope zero-fuel
  #      kg     mm
  vertex 37230  18480
  vertex 37230  19450
  vertex 62500  19530
  vertex 62500  18590
  vertex 53625  18520
  vertex 49000  18550

envelope takeoff
  vertex 37230  18430
  vertex 37230  19180
  vertex 47500  19220
  vertex 57900  19520
  vertex 73500  19480
  vertex 78000  19310
  vertex 78000  18950
  vertex 72000  18560
  vertex 63000  18510
  vertex 53000  18430

end
