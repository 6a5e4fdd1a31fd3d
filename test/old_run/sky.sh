# It sends 100 an hour.
while read tag verb time last inputs; do
  out= state="$MONSOON_FOLDER/$last/state"
  if [ $verb = save ]; then echo sound > "$state"; fi
  if [ $verb = step ]; then out="rain=$((last / 36))"; fi
  echo "$tag ok $out"
done < "$MONSOON_REQUESTS" > "$MONSOON_REPLIES"
