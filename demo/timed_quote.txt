city bike + trailer, for a peak load of 45 kg, 60 L   9.00
Stop at Westerstraat 40, 09:00 to 09:04               2.50
Ride 2.1 km with 45 kg, 60 L                          3.05
Stop at Singel 600, 09:15 to 09:34                    2.50
  15 min waiting                                      5.00

Customer's price (EUR)                               22.05
Rider's pay                                          15.44
Left for the cooperative                              6.61
