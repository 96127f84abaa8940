name,date,rest
Ana Cruz,2027-03-01,00:00-07:00; 12:00-14:00; 21:00-24:00
Ana Cruz,2027-03-02,00:00-07:00; 12:00-14:00; 21:00-24:00
Ana Cruz,2027-03-03,00:00-07:00; 12:00-14:00; 21:00-24:00
Ana Cruz,2027-03-04,00:00-07:00; 12:00-14:00; 21:00-24:00
Ana Cruz,2027-03-05,00:00-07:00; 12:00-13:00; 22:00-24:00
Ana Cruz,2027-03-06,00:00-07:00; 12:00-14:00; 21:00-24:00
Ana Cruz,2027-03-07,00:00-07:00; 12:00-14:00; 21:00-24:00
Bo Lind,2027-03-01,00:00-08:00; 20:00-24:00
Bo Lind,2027-03-02,00:00-08:00; 20:00-24:00
Bo Lind,2027-03-03,00:00-08:00; 20:00-24:00
Bo Lind,2027-03-04,00:00-08:00; 20:00-24:00
Bo Lind,2027-03-05,00:00-08:00; 18:00-24:00
Bo Lind,2027-03-06,00:00-01:30(1); 03:00-08:00; 16:00-24:00
Bo Lind,2027-03-07,00:00-08:00; 20:00-24:00
Cy Okoro,2027-03-01,04:00-09:00; 13:00-22:00
Cy Okoro,2027-03-02,04:00-09:00; 13:00-22:00
Cy Okoro,2027-03-03,04:00-09:00; 13:00-22:00
Cy Okoro,2027-03-04,04:00-09:00; 13:00-22:00
Cy Okoro,2027-03-05,04:00-09:00; 13:00-22:00
Cy Okoro,2027-03-06,04:00-09:00; 13:00-22:00
Cy Okoro,2027-03-07,04:00-09:00; 13:00-22:00
Dev Rao,2027-03-01,00:00-07:00; 19:00-24:00
Dev Rao,2027-03-02,00:00-07:00; 19:00-24:00
Dev Rao,2027-03-03,00:00-07:00; 19:00-24:00
Dev Rao,2027-03-04,00:00-07:00; 19:00-24:00
Dev Rao,2027-03-05,00:00-07:00; 21:00-24:00
Dev Rao,2027-03-06,00:00-07:00; 19:00-24:00
Dev Rao,2027-03-07,00:00-07:00; 19:00-24:00
Eli Tan,2027-03-01,00:00-06:00; 18:00-24:00
Eli Tan,2027-03-02,00:00-06:00; 18:00-24:00
Eli Tan,2027-03-03,00:00-06:00; 18:00-24:00
Eli Tan,2027-03-04,00:00-06:00; 18:00-24:00
Eli Tan,2027-03-05,00:00-06:00; 18:00-24:00
Eli Tan,2027-03-06,00:00-06:00; 18:00-24:00
Eli Tan,2027-03-07,00:00-06:00; 18:00-24:00
