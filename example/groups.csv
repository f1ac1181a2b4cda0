group,district
Uplands,Northmoor
Uplands,Abbey
Uplands,Westfield
Coast,Harbor
Coast,Eastgate
Coast,Old Mill
Center,Midtown
Center,Southbank
