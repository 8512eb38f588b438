# steering
Turns antenna steering matrices into a few rounded rotation angles, and shares them across neighboring frequencies to fit a short feedback message.
