# A made-up airliner. Don't fly with these numbers.
aircraft NB-180

tank wings tolerance 0.5
  #     kg       mm
  level 4000     18900
  level 8000     18300.5
  level 12480.5  18720

tank center tolerance 0.5
  level 6500     17350

end
