bakfiets, for a peak load of 59.5 kg, 285 L   7.00
Stop at Westerstraat 40                       2.50
Ride 2.1 km with 51.5 kg, 110 L               3.36
Stop at Singel 600                            2.50
  12 min waiting                              3.50
Ride 1.6 km with 59.5 kg, 270 L               2.56
Stop at Albert Cuypstraat 12                  2.50
Ride 4.3 km with 44.5 kg, 285 L               6.88
  1 ferry                                     2.50
Stop at NDSM-plein 28                         2.50
  3 floors by stairs                          2.25
Urgency                                       9.51
Discount                                     -4.76

Customer's price (EUR)                       42.80
Rider's pay                                  33.29
Left for the cooperative                      9.51
