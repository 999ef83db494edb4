// Draws the form for whichever job is open.
import ./desk { JarJob, Job }
import ./discard_form { DiscardForm }
import ./failure_form { FailureForm }
import ./label_form { AddJarForm, RelabelForm }
import ./lend_form { LendForm }
import ./library_menu { RestoreForm }
import ./pour_form { PourForm }
import ./return_form { ReturnForm }
import ./rules/plan { JarPlan }
import ./send_form { SendForm }
import ./store
import ./test_forms { CountForm, StartTestForm }

pub view JobForm(job: Job) {
  match job {
    :add_jar => <AddJarForm/>
    :restore => <RestoreForm/>
    :send(variety) => if store.plan_of(variety) is some(found) {
      <SendForm key={variety} of={found}/>
    } else {
      <Gone/>
    }
    :on_jar(number, work) => if store.jar_plan(number) is some(found) {
      <JarForm of={found} work={work}/>
    } else {
      <Gone/>
    }
    :bring_home(number) => if store.grow_out(number) is some(found)
        and store.library.jar(found.main_jar) is some(main) {
      <ReturnForm opened_on={main} first={found}/>
    } else {
      <Gone/>
    }
    :record_failure(number) => if store.grow_out(number) is some(found) {
      <FailureForm of={found}/>
    } else {
      <Gone/>
    }
  }
}

view JarForm(of: JarPlan, work: JarJob) {
  jar = of.forecast.jar

  match work {
    :relabel => <RelabelForm of={jar}/>
    :discard => <DiscardForm of={jar}/>
    :pour => <PourForm of={jar}/>
    :lend => <LendForm of={of}/>
    :take_back => <ReturnForm opened_on={jar}/>
    :start_test => <StartTestForm of={of}/>
    :count(day, towel) => <CountForm of={jar} day={day} waiting={towel}/>
  }
}

view Gone() {
  <desk.Form
    title="That's no longer here"
    about="It was removed in another tab."
    button="OK"
    on.submit={desk.close()}
  ></desk.Form>
}
