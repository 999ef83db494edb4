// Draws the form for whichever job is open.
import ./desk { Job }
import ./label_form { AddJarForm, RelabelForm }
import ./store

pub view JobForm(job: Job) {
  match job {
    :add_jar => <AddJarForm/>
    :relabel(number) => if store.library.jar(number) is some(jar) { <RelabelForm of={jar}/> }
  }
}
