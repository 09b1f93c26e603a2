from,to,km,ferries
Westerstraat 40,Singel 600,2.1,0
Singel 600,Albert Cuypstraat 12,1.6,0
Albert Cuypstraat 12,Singel 600,1.8,0
Albert Cuypstraat 12,NDSM-plein 28,4.3,1
NDSM-plein 28,Westerstraat 40,1.9,1
