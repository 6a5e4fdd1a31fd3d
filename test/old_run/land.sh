# It keeps its rain.
soil=50 heat=1.5
while read tag verb time last inputs; do
  out= state="$MONSOON_FOLDER/$last/state"
  if [ $verb = save ]; then echo $soil > "$state"; fi
  if [ $verb = restore ]; then read soil < "$state"; fi
  if [ $verb = step ]; then eval "$inputs"; soil=$((soil + rain)); fi
  echo "$tag ok soil=$soil heat=$heat"
done < "$MONSOON_REQUESTS" > "$MONSOON_REPLIES"
