name,roles,joined,left
Ana Cruz,master,,
Bo Lind,officer; fire party,,
Cy Okoro,deckhand; fire party,,
Dev Rao,deckhand; fire party,,
Eli Tan,deckhand; fire party,,
