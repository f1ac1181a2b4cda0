district,color
Abbey,1
Old Mill,2
Harbor,3
Midtown,7
Northmoor,2
