from,to,acres,status
Cedar,Birch,12.5,approved
Cedar,Dogwood,7.5,pending
