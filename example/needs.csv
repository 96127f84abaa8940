operation,role,count
mooring,master,1
mooring,officer,1
mooring,deckhand,2
fire drill,officer,1
fire drill,fire party,3
